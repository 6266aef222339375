// One game, as a conversation: a line comes in, and lines go out. This module runs the orders, and
// leaves their words to others.
import ./chance { Count }
import ./closeup
import ./ending
import ./garden { Garden, Refusal, is_pulled }
import ./guide
import ./maps
import ./news
import ./notebook { Notebook }
import ./orders { Chart, Chore, Order }
import ./patch { Story }
import ./place { Place, patch_count }
import ./replies
import ./routine { ListRefusal, Routine }
import ./sifting
import ./sowing { sow_and_note }
import ./species { Species }
import ./status

pub type Game {
  number: u32,
  garden: Garden,
  notebook: Notebook,
  routine: Routine = Routine(),
  last_season: List<Story>,
  has_quit: Bool = false,
}

pub fn Game.new(number: u32) -> Game {
  last_season = List.filled(patch_count, Story { fates: [], sproutings: [] })
  Game { number, garden: Garden(number), notebook: Notebook(), last_season }
}

pub fn Game.is_finished(self) -> Bool {
  // Thirty years is written out, and not as `seasons_a_game`, so that the claim checks that too.
  claim result == (@has_quit or @garden.seasons_passed == 30 * 4)

  @has_quit or @garden.is_over()
}

pub fn Game.opening(self) -> List<Text> { guide.welcome(@number) + [""] + @overview() }
pub fn Game.closing(self) -> List<Text> { ending.summary(@number, @garden) }

pub fn Game.reply(edit self, line: Str) -> List<Text> {
  require not @is_finished()

  // A line that's blank, isn't understood or is refused costs nothing.
  claim if not (orders.parse(line) returns some(_)) or Game.obey failed _ {
    identical(self, old self)
  }

  claim if orders.parse(line) returns some(order) { took_its_time(order, old self, self) }
  claim if orders.parse(line) returns some(:sift(place)) and old @garden.sifts_left > 0 {
    result == sifting.report(place, sifting.finds_in((old @garden).patch(place).buried()))
  }

  order = orders.parse(line) catch mistake { return [mistake.message()] }
  some(given) = order else return []
  @obey(given) catch failure {
    match failure {
      Refusal(refusal) => replies.refused_by_garden(refusal)
      ListRefusal(refusal) => replies.refused_by_list(refusal)
    }
  }
}

// Whether time passed only as the order asked, and only `quit` quit.
spec fn took_its_time(order: Order, before: Game, after: Game) -> Bool {
  asked = if order is :wait(seasons) { seasons } else { 0 }
  waited(asked, before, after) and after.has_quit == (before.has_quit or order is :quit)
}

// Whether that many seasons passed, up to the thirtieth year. After the first of them, standing
// orders that would fall short may cut the wait short.
spec fn waited(seasons: Int, before: Game, after: Game) -> Bool {
  (start, now) = (before.garden.seasons_passed, after.garden.seasons_passed)
  end = min(start + seasons, 30 * 4)  // A wrong `seasons_a_game` mustn't change this too.
  now == end
    or (start < now < end
      and not before.routine.orders.is_empty()
      and after.routine.would_fall_short(after.garden, after.notebook))
}

fn Game.obey(edit self, order: Order) -> List<Text> {
  claim if fails { identical(self, old self) }
  claim took_its_time(order, old self, self)

  // An order that names no patch, such as `water shade` on bare ground, costs nothing either.
  claim if order is :chore(chore) and orders.places_in(chore.areas, old @garden).is_empty() {
    identical(self, old self)
  }

  // Looking and reading are free.
  claim if order is :look(_) | :map(_) | :guide(_) | :help | :orders { identical(self, old self) }

  // A pull changes only those plants and the tin, and no other order pulls anything.
  claim if order is :pull(species, areas) {
    succeeds
      and is_pulled(species, orders.places_in(areas, old @garden), old @garden, @garden)
      and identical(self, Game { ..old self, garden: @garden })
  } else {
    Garden.pull never called
  }

  // Changing the standing orders spends nothing, and no other order changes them.
  claim if order is :every(_) | :cancel(_) | :first(_) {
    identical(self, Game { ..old self, routine: @routine })
  } else {
    identical(@routine, old @routine)
  }

  match order {
    :chore(chore) => @do_chore(chore)
    :pull(species, areas) => @pull(species, orders.places_in(areas, @garden))
    :every(standing_order) => {
      @routine.add(standing_order)
      @standing_orders()
    }
    :cancel(number) => {
      _ = @routine.cancel(number)
      @standing_orders()
    }
    :first(number) => {
      @routine.put_first(number)
      @standing_orders()
    }
    :orders => @standing_orders()
    :sift(place) => @sift(place)
    :look(place) => closeup.describe(@garden, @notebook, place)
    :wait(seasons) => @wait(seasons)
    :map(chart) => @draw(chart)
    :guide(some(species)) => guide.entry(species)
    :guide(none) => guide.summary()
    :help => guide.help()
    :quit => {
      @has_quit = true
      []
    }
  }
}

fn Game.do_chore(edit self, chore: Chore) -> List<Text> {
  places = orders.places_in(chore.areas, @garden)
  if places.is_empty() { return [replies.no_such_patch] }
  match chore.task {
    :sow(species, count) => {
      sow_and_note(species, places, count, edit @garden, edit @notebook)
      replies.sown(species, places, count, @garden)
    }
    :water(dose) => {
      poured = @garden.water(places, dose)
      replies.watered(places, dose, poured, @garden)
    }
  }
}

fn Game.pull(edit self, species: Species, places: [Place]) -> List<Text> {
  haul = @garden.pull(species, places)
  replies.pulled(species, haul, @garden)
}

fn Game.standing_orders(self) -> List<Text> { @routine.listing() + @forecast_lines() }

fn Game.forecast_lines(self) -> List<Text> {
  routine.report_forecast(@routine.forecast(@garden, @notebook))
}

fn Game.sift(edit self, place: Place) -> List<Text> {
  claim fails == (old @garden.sifts_left == 0)
  claim if succeeds {
    result == sifting.report(place, sifting.finds_in((old @garden).patch(place).buried()))
  }

  sample = @garden.sift(place)
  @notebook.note_sample(sample)
  sifting.report(sample.place, sifting.finds_in(sample.seeds))
}

fn Game.wait(edit self, seasons: Count) -> List<Text> {
  claim waited(seasons, old self, self)

  // Only its first season can pass with a skip.
  claim before Game.pass_season(game) {
    game.garden.seasons_passed == old @garden.seasons_passed
      or not game.routine.would_fall_short(game.garden, game.notebook)
  }

  var lines = List<Text>()
  for passed in 0..seasons {
    if @garden.is_over() { break }
    if passed > 0 and @routine.would_fall_short(@garden, @notebook) {
      lines.push(replies.wait_stopped(passed, seasons))
      break
    }

    lines += @pass_season()
  }

  lines.push("")
  lines + @overview()
}

fn Game.pass_season(edit self) -> List<Text> {
  turn = @garden.turn()
  outcomes = @routine.carry_out(edit @garden, edit @notebook)
  @last_season = @garden.pass_season()
  @notebook.note_season(@last_season)
  routine.report_done(outcomes) + news.report(turn, @last_season)
}

fn Game.draw(self, chart: Chart) -> List<Text> {
  match chart {
    :plants => @overview()
    :water => maps.water(@garden)
    :seed(species) => maps.seed(@notebook, species)
  }
}

fn Game.overview(self) -> List<Text> {
  var lines = maps.plants(@garden, @last_season, @notebook)
  if @garden.is_over() { return lines }

  lines.push("")
  lines + status.report(@garden) + @forecast_lines()
}
