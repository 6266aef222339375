// Reads a line that the player typed.
import printf
import ./calendar { Season }
import ./garden { Dose, Garden }
import ./place { Column, Place, Row, all_places }
import ./species { Species }
import ./weather { Outlook }

// Far more than a barrel, a tin or a game can hold.
pub type Amount = Int where 1 <= it <= 1_000_000

pub type Chart = plants | water | seed(Species)

// A way to name patches. The last two depend on what's growing when the order is given.
pub type Area = block(List<Place>) | shade | growing(Species)

// What to do in each patch.
pub type Task = sow(Species, Amount) | water(Dose)

pub data Chore { task: Task, areas: List<Area> }

// With no outlook it stands for every year, and with no season for all four.
pub data StandingOrder { outlook: Outlook?, season: Season?, chore: Chore, words: Text }

pub type Order =
  | chore(Chore)
  | pull(Species, List<Area>)
  | every(StandingOrder)
  | cancel(Amount)
  | first(Amount)
  | orders
  | sift(Place)
  | look(Place)
  | wait(Amount)
  | map(Chart)
  | guide(Species?)
  | help
  | quit

pub type Mistake =
  | unknown_order(Text)
  | usage(Text)
  | bad_species(Text)
  | bad_place(Text)
  | bad_amount(Text)
  | mixed_species

pub fn Mistake.message(self) -> Text {
  match self {
    :unknown_order(word) => "I don't know {quoted(word)}. Try 'help'."
    :usage(example) => "Write it like this: {example}"
    :bad_species(word) => "{quoted(word)} isn't a species. Try 'guide'."
    :bad_place(word) => "{quoted(word)} isn't a patch. They run from A1 to H6."
    :bad_amount(word) => "{quoted(word)} isn't a whole number from 1 to a million."
    :mixed_species => "One species at a time: don't mix another in with the patches."
  }
}

fn quoted(word: Str) -> Text { "'{printf.replace_control_chars(word)}'" }

// Returns none for a blank line. Case doesn't matter, and a comma counts as a space.
pub fn parse(line: Str) -> Order? {
  claim if succeeds and result is some(order) { is_unambiguous(order) }

  plain = line.lower_ascii().replace(",", " ")
  words = plain.words().list()
  verb = try words.first()
  rest = words[1..]
  match verb {
    "sow" => :chore(parse_sow(rest))
    "water" => :chore(parse_water(rest))
    "pull" => parse_pull(rest)
    "every" => :every(parse_every(rest))
    "cancel" => :cancel(parse_amount(only_word(rest, "cancel 2")))
    "first" => :first(parse_amount(only_word(rest, "first 2")))
    "orders" => if rest.is_empty() { :orders } else { fail Mistake.usage("orders") }
    "sift" => :sift(parse_place(only_word(rest, "sift C3")))
    "look" => :look(parse_place(only_word(rest, "look C3")))
    "wait" => :wait(if rest.is_empty() { 1 } else { parse_amount(only_word(rest, "wait 4")) })
    "map" => :map(if rest.is_empty() { :plants } else { parse_chart(only_word(rest, "map poppy")) })
    "guide" =>
      :guide(if rest.is_empty() { none } else { parse_species(only_word(rest, "guide poppy")) })
    "help" | "?" => :help
    "quit" => if rest.is_empty() { :quit } else { fail Mistake.usage("quit") }
    else => fail Mistake.unknown_order(verb)
  }
}

// Whether the order can't be taken for one that sows or pulls two species in the same patches.
spec fn is_unambiguous(order: Order) -> Bool {
  match order {
    :pull(species, areas) => are_unmixed(species, areas)
    :chore(chore) | :every(StandingOrder { chore, .. }) => if chore.task is :sow(species, _) {
      are_unmixed(species, chore.areas)
    } else {
      true
    }
    else => true
  }
}

// Whether the patches are all named by what grows there, or no other species is named.
spec fn are_unmixed(species: Species, areas: [Area]) -> Bool {
  (every area in areas { area is :growing(_) })
    or (every area in areas { area is not :growing(_) or area == :growing(species) })
}

fn only_word(words: [Str], example: Str) -> Str {
  [word] = words else fail Mistake.usage(example)
  word
}

fn parse_sow(words: [Str]) -> Chore {
  if words.size < 3 { fail Mistake.usage("sow poppy C3 40") }
  last = words.size - 1
  species = parse_species(words[0])
  areas = parse_areas(words[1..last])
  count = parse_amount(words[last])
  refuse_mixed_species(species, areas)
  Chore { task: :sow(species, count), areas }
}

fn parse_water(words: [Str]) -> Chore {
  // An amount is the only word that doesn't begin with a letter.
  end = words.find_where(word => word == "to" or not word[0].is_letter()) else words.size
  usage = Mistake.usage("water C3 10, water C3 to 30, or just water C3")
  if end == 0 { fail usage }
  dose: Dose = match words[end..] {
    [] => :as_needed
    ["to", soak] => :up_to(parse_amount(soak))
    [liters] if liters != "to" => :exactly(parse_amount(liters))
    else => fail usage
  }

  Chore { task: :water(dose), areas: parse_areas(words[..end]) }
}

fn parse_pull(words: [Str]) -> Order {
  if words.size < 2 { fail Mistake.usage("pull poppy C3") }
  species = parse_species(words[0])
  areas = parse_areas(words[1..])
  refuse_mixed_species(species, areas)
  :pull(species, areas)
}

// `pull poppy, lupine C3` reads as two species in C3, but would pull poppies wherever lupine grows.
// A sowing can be misread in the same way, but a watering has no species of its own to confuse.
//
// This isn't part of `parse_areas`, because a bad species, patch or amount has to be told of first,
// and a sowing's amount comes after its patches. So call it once the whole order has been read.
// The claim on `parse` fails if a sowing or a pull leaves it out.
fn refuse_mixed_species(species: Species, areas: [Area]) {
  names_another = areas.any(area => area is :growing(other) and other != species)
  if names_another and areas.any(area => area is :block(_) | :shade) { fail Mistake.mixed_species }
}

fn parse_every(words: [Str]) -> StandingOrder {
  usage = Mistake.usage("every autumn water C3 to 30")
  outlook = Outlook.from_name(words.first() else fail usage)
  rest = if outlook is none { words } else { words[1..] }
  [when, verb, ..] = rest else fail usage
  season = Season.from_name(when)
  if season is none and when != "season" { fail usage }
  var chore = match verb {
    "sow" => parse_sow(rest[2..])
    "water" => parse_water(rest[2..])
    else => fail usage
  }

  // The areas are searched in every season, so repeats on a long line would slow the whole game.
  chore.areas = Set.of(chore.areas).keys()
  StandingOrder { outlook, season, chore, words: "every {words.join(" ")}" }
}

fn parse_chart(word: Str) -> Chart {
  if word == "water" { :water } else { :seed(parse_species(word)) }
}

// Three letters of a name will do. One would make a mistyped patch, such as B, into a species.
fn find_species(word: Str) -> Species? {
  if word.size < 3 {
    none
  } else {
    Species.all.first_where(species => species.name.starts_with(word))
  }
}

fn parse_species(word: Str) -> Species { find_species(word) else fail Mistake.bad_species(word) }

fn parse_amount(word: Str) -> Amount {
  number = word.to_int() else fail Mistake.bad_amount(word)
  Amount.of(number) else fail Mistake.bad_amount(word)
}

fn parse_areas(words: [Str]) -> List<Area> { words.map(word => parse_area(word)) }

fn parse_area(word: Str) -> Area {
  if word == "all" { return :block(all_places) }
  if word == "shade" { return :shade }
  if find_species(word) is some(species) { :growing(species) } else { :block(parse_block(word)) }
}

fn parse_block(word: Str) -> List<Place> {
  (first, second) = word.cut(':')
  (a, b) = (parse_place(first), parse_place(second else first))
  all_places.filter(
    place => is_between(place.column, a.column, b.column) and is_between(place.row, a.row, b.row)
  )
}

fn is_between(n: Int, a: Int, b: Int) -> Bool { min(a, b) <= n <= max(a, b) }

fn parse_place(word: Str) -> Place {
  if word.size == 2
      and Column.of(Int(word[0]) - 'a') is some(column)
      and Row.of(Int(word[1]) - '1') is some(row) {
    return Place { column, row }
  }

  fail Mistake.bad_place(word)
}

// A patch that's named twice counts once.
pub fn places_in(areas: [Area], garden: Garden) -> List<Place> {
  all_places.filter(place => areas.any(area => match area {
    :block(places) => places.has(place)
    :shade => garden.patch(place).is_shaded()
    :growing(species) => garden.patch(place).stands.any(stand => stand.species == species)
  }))
}
