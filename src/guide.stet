// The welcome, the help and the field guide. Each species' figures come from the tables that the
// garden runs on. But `advice` and the lines below the summary's table are written by hand, so read
// them again when a table or a rule changes. guide.tests checks the last two of those lines.
import unicode
import ./calendar { Season, seasons_a_year }
import ./garden { percent_gathered, sifts_a_season }
import ./patch { room_for }
import ./species { Species, drought_liters }
import ./wording { capitalized, listed, wrapped }

const introduction = """
  The ground looks bare, but it's full of seed that's waiting for the right rain. You have one
  barrel, a tin of seed and thirty years. Make it bloom. But take care: water at the wrong time,
  and the garden will wake up only to die.
  """

pub fn welcome(plot: u32) -> List<Text> {
  var lines: List<Text> = ["THE SLEEPING DESERT GARDEN, plot {plot}", ""]
  lines += wrapped(introduction)
  lines.push("")
  lines + help()
}

pub fn help() -> List<Text> {
  text = """
    sow poppy C3 40    sow 40 seeds from your tin in each patch named
    water C3 to 30     top up this season's rain to 30 liters
    water C3 10        pour 10 liters on each patch named
    water all          give thirsty plants just what they lack
    pull poppy C3      pull up those plants. Only grown ones give your tin seed.
    sift C3            count the seed in a patch, up to {sifts_a_season} times a season
    look C3            see how a patch and its plants are doing
    wait               let the season pass (or 'wait 4' for a year)
    every autumn ...   make a sow or water order stand, for whenever autumn passes
                       (or 'every season ...', or 'every wet spring ...')
    orders             list standing orders ('cancel 2' drops one, 'first 2' moves
                       it to the top). They run in that order, after your own.
    map                show the plot ('map water' and 'map poppy' show more)
    guide              list what wakes each species ('guide poppy' tells all)
    quit               give up the garden. Games aren't saved.

    In place of C3, sow, water and pull also take 'A1 C3', 'A1:C3', 'all', 'shade',
    or a species for the patches where it's growing, as in 'water creosote'.
    Each season, its rain falls first. Add to it if you dare, and then wait.
    Every blossom scores, and {percent_gathered}% of a bloom's seed goes to your tin.
    """
  text.lines().map(line => Text(line))
}

fn waking_seasons(species: Species) -> List<Text> {
  cues = species.cues()
  Season.all.filter(season => cues.suits(season)).map(season => Text(season.name))
}

fn time_to_mature(species: Species) -> Text {
  seasons = species.matures_at
  if seasons < seasons_a_year { return seasons.with_noun("season", "seasons") }
  (seasons / seasons_a_year).with_noun("year", "years")
}

pub fn summary() -> List<Text> {
  var rows: List<List<Text>> = [
    ["", "Wakes in", "Soak", "If", "Grown in", "Blooms", "Drinks", "Score"],
  ]
  for species in Species.all {
    cues = species.cues()
    rows.push([
      species.name,
      waking_seasons(species).map(name => Text(name[..3])).join(" "),
      "{cues.soak} L",
      if cues.needs_sun { "sunny" } else if cues.needs_drought { "dry" } else { "" },
      time_to_mature(species),
      species.blooms_in.name,
      "{species.thirst} L",
      "{species.blossoms * room_for(species.form)}",
    ])
  }

  text = """
    {unicode.format_table(rows, [:left, :left, :right, :left, :left, :left, :right, :right])}
    Seed wakes when one season's rain and watering reach its soak, if there's room.
    'sunny' means under no grown shrub, and 'dry' after a season of under {drought_liters} L.
    A patch holds a shrub, a cactus and {room_for(:flower)} flowers. Score is for a full patch.
    Seed sleeps on in a patch where its own species is standing.
    Cactuses drink first, then shrubs, then flowers. Shade saves what's left over.
    When species wake together, the one lower in this list gets the room first.
    Lupine and ghostflower go as soon as they're grown, so a pull gives no seed.
    """
  text.lines().map(line => Text(line))
}

table advice(species: Species) -> Str {
  :poppy       => "Wake it in autumn or winter. A spring soak wakes it too, but too late."
  :lupine      => "It needs a winter to grow in, so only an autumn start gives flowers."
  :datura      => "Wake it in summer. An autumn soak wakes it just in time for the frost."
  :ghostflower => "You start with none, but one drift of it sleeps in this plot. Sift to find it."
  :brittlebush => "The quickest shade there is, though it may not outlast a saguaro's youth."
  :creosote    => "A slow nurse, but a tough one. Keep it watered until it's grown."
  :hedgehog    => "It dies young unless a grown shrub shades it. Later it robs that shrub."
  :saguaro     => "It needs a grown shrub's shade for ten years, then robs it. Start early."
}

pub fn entry(species: Species) -> List<Text> {
  cues = species.cues()
  var text = "{capitalized(species.name)}, a {species.form.name}, is '{species.letter}' on the map."
  text += " About {species.wakes}% of its seed wakes with {cues.soak} L"
  text += " in {listed(waking_seasons(species), "or")}"
  if cues.needs_sun { text += ", out of the shade" }
  if cues.needs_drought { text += ", after a season of under {drought_liters} L" }
  text += ". Ants and rot take {species.perishes}% of its seed each season."
  text += " It's grown in {time_to_mature(species)}, drinks {species.thirst} L a season,"
  text += " and blooms in {species.blooms_in.name}, when each plant makes"
  text += " {species.blossoms.with_noun("blossom", "blossoms")} and {species.seeds} seeds."
  if species.killed_by() is some(season) { text += " {capitalized(season.name)} kills it." }
  if species.lifespan() is some(seasons) { text += " It lives {seasons / seasons_a_year} years." }
  wrapped(text) + wrapped(advice(species))
}
