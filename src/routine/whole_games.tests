// Plays whole games with random standing orders. They're compared with a gardener who keeps the
// same list on paper and types it out, and what they warn of is compared with what sprouts.
import random
import ../game { Game }
import ../garden { Garden }
import ../place { Place, all_places }
import ../playing { draw_species, expect_same_garden }
import ../species { Species }
import ../wording { listed, whereabouts, wrapped }

// `patches` is one word, and `amount` is whatever follows it. A watering has no `seed`.
data Entry { year: Text, when: Text, seed: Text?, patches: Text, amount: Text }

fn Entry.typed_for(self, patches: Str) -> Text {
  verb = if @seed is some(seed) { "sow {seed}" } else { "water" }
  "{verb} {patches} {@amount}"
}

fn Entry.names(self, place: Place, garden: Garden) -> Bool {
  match @patches[..] {
    "all" => true
    "shade" => garden.patch(place).is_shaded()
    "b2:a1" => place.column <= 1 and place.row <= 1
    else => garden.patch(place).stands.any(stand => stand.species.name == @patches)
  }
}

// Types each entry that's due, a patch at a time. Returns the lines that the news should have, and
// the patches that were poured on.
fn type_out(entries: [Entry], edit game: Game) -> (List<Text>, List<Place>) {
  var lines = List<Text>(), watered = List<Place>()
  for at, entry in entries {
    if entry.year != "" and entry.year != game.garden.outlook().name { continue }
    if entry.when != "season" and entry.when != game.garden.season().name { continue }
    var spent = 0, skipped = List<Place>()
    for place in all_places {
      if not entry.names(place, game.garden) { continue }
      reply = game.reply(entry.typed_for("{place}"))[0]
      if reply.starts_with("You pour") { watered.push(place) }
      match reply.words().list() {
        ["You", _, amount, ..] => spent += amount.to_int() else panic("an amount follows the verb")
        ["Nothing", "poured:" | "sown:", ..] => skipped.push(place)
        else => expect reply.starts_with("Nothing there is") or reply.starts_with("It has had")
      }
    }

    deed = if entry.seed is some(seed) { "sowed {spent} {seed} seed" } else { "poured {spent} L" }
    if not skipped.is_empty() {
      lines.push("Order {at + 1} {deed}, and skipped {whereabouts(skipped)}.")
    } else if spent > 0 {
      lines.push("Order {at + 1} {deed}.")
    }
  }

  (lines, watered)
}

// Returns the news that `wait` should give.
fn wait_by_hand(entries: [Entry], seasons: Int, edit game: Game) -> List<Text> {
  var news = List<Text>()
  for passed in 0..seasons {
    if game.is_finished() { break }
    var tended = copy game
    (lines, _) = type_out(entries, edit tended)
    if passed > 0 and lines.any(line => line.contains("skipped")) {
      news.push("Stopped after {passed} of {seasons} seasons: standing orders would fall short.")
      break
    }

    news += lines + news_in(tended.reply("wait"))
    game = tended
  }

  news
}

fn news_in(reply: [Text]) -> List<Text> {
  copy reply[..reply.find("") else panic("a blank line follows the news")]
}

fn as_forecast(line: Str) -> Text {
  line.replace("poured", "will pour").replace("sowed", "will sow").replace("skipped", "skip")
}

// The sentence that should end the forecast, for a garden in which the list has been typed out.
fn warning_for(watered: [Place], garden: Garden) -> List<Text> {
  ready = Species.all.map(species => all_places.filter(place => {
    watered.has(place) and garden.patch(place).could_wake(species, garden.season())
  }))

  groups = Set.of(ready).keys().filter(places => not places.is_empty()).map(places => {
    together = Species.all.filter(species => ready[Int(species)] == places)
    "{listed(together.map(species => Text(species.name)))} in {whereabouts(places)}"
  })

  if groups.is_empty() { return [] }
  wrapped("Standing orders will pour enough to wake any {groups.join("; ")}.")
}

fn one_of(words: [Str], edit whim: random.Rng) -> Text { words[whim.below(words.size)] }

fn draw_entry(edit whim: random.Rng) -> Entry {
  year = one_of(["", "", "", "dry", "ordinary", "wet"], edit whim)
  when = one_of(["season", "season", "autumn", "winter", "spring", "summer"], edit whim)
  patches = one_of(["all", "b2:a1", "b2:a1", "shade", "poppy", "brittlebush"], edit whim)
  if whim.below(4) == 0 {
    seed = one_of(["poppy", "lupine", "brittlebush", "saguaro"], edit whim)
    return Entry { year, when, seed, patches, amount: "{whim.between(1, 9)}" }
  }

  amounts = ["", "{whim.between(1, 30)}", "to {whim.between(1, 65)}"]
  Entry { year, when, seed: none, patches, amount: amounts[whim.below(3)] }
}

test "standing orders do what typing them would, and just what was forecast" {
  number = u32(each(1..=12))
  var game = Game(number)
  var by_hand = Game(number)
  var entries = List<Entry>()
  var whim = random.new(number)
  while not game.is_finished() {
    entry = draw_entry(edit whim)
    if entries.size <= whim.below(6) {
      _ = game.reply("every {entry.year} {entry.when} {entry.typed_for(entry.patches)}")
      entries.push(entry)
    } else {
      at = whim.below(entries.size)
      verb = one_of(["cancel", "first"], edit whim)
      _ = game.reply("{verb} {at + 1}")
      moved = entries.remove(at)
      if verb == "first" { entries.insert(0, moved) }
      line = entry.typed_for(entry.patches)
      expect game.reply(line) == by_hand.reply(line)
    }

    var trial = copy by_hand
    (news, watered) = type_out(entries, edit trial)
    forecast = news.map(line => as_forecast(line)) + warning_for(watered, trial.garden)
    expect game.reply("orders") == game.routine.listing() + forecast
    expect game.reply("map") == by_hand.reply("map") + forecast

    seasons = whim.between(1, 4)
    expect news_in(game.reply("wait {seasons}")) == wait_by_hand(entries, seasons, edit by_hand)
    expect game.notebook == by_hand.notebook
    expect_same_garden(game.garden, by_hand.garden)
  }
}

// Whether the reply's warnings cover all of these places for the species, by name or by number.
fn warns_of(reply: [Text], species: Species, places: [Place]) -> Bool {
  text = reply.join(" ")
  var unnamed = copy places, counted = 0
  for warning in text.split_text(" enough to wake any ").list()[1..] {
    for group in warning.cut('.').0.split(';') {
      (names, some(patches)) = group.cut_text(" in ") else panic("a warning says where")
      if not names.contains(species.name) { continue }
      unnamed.retain(place => not patches.contains("{place}"))
      if patches.trim_suffix(" patches").to_int() is some(count) { counted += count }
    }
  }

  unnamed.size <= counted
}

test "no seed sprouts that neither the status nor the forecast warned of" {
  number = u32(each(1..=12))
  var game = Game(number), whim = random.new(number)
  while not game.is_finished() {
    entry = draw_entry(edit whim)
    _ = game.reply("cancel {whim.between(1, 8)}")
    _ = game.reply("every {entry.year} {entry.when} {entry.typed_for(entry.patches)}")
    _ = game.reply(draw_entry(edit whim).typed_for("a1"))
    _ = game.reply("pull {draw_species(edit whim).name} b2")
    status = game.reply("map")
    before = copy game.garden
    _ = game.reply("wait")
    for species in Species.all {
      woken = all_places.filter(place => {
        game.garden.patch(place).bank(species).sprouted > before.patch(place).bank(species).sprouted
      })

      expect warns_of(status, species, woken)
    }
  }
}
