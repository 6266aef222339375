// Reads a line that the player typed.
import printf
import ./garden { Dose }
import ./place { Column, Place, Row, all_places }
import ./species { Species }

// Far more than a barrel, a tin or a game can hold.
pub type Amount = Int where 1 <= it <= 1_000_000

pub type Chart = plants | water | seed(Species)

pub type Order =
  | sow(Species, List<Place>, Amount)
  | water(List<Place>, Dose)
  | sift(Place)
  | look(Place)
  | wait(Amount)
  | map(Chart)
  | guide(Species?)
  | help
  | quit

pub type Mistake =
  | unknown_order(Text)
  | usage(Text)
  | bad_species(Text)
  | bad_place(Text)
  | bad_amount(Text)

pub fn Mistake.message(self) -> Text {
  match self {
    :unknown_order(word) => "I don't know {quoted(word)}. Try 'help'."
    :usage(example) => "Write it like this: {example}"
    :bad_species(word) => "{quoted(word)} isn't a species. Try 'guide'."
    :bad_place(word) => "{quoted(word)} isn't a patch. They run from A1 to H6."
    :bad_amount(word) => "{quoted(word)} isn't a whole number from 1 to a million."
  }
}

fn quoted(word: Str) -> Text { "'{printf.replace_control_chars(word)}'" }

// Returns none for a blank line. Case doesn't matter, and a comma counts as a space.
pub fn parse(line: Str) -> Order? {
  plain = line.lower_ascii().replace(",", " ")
  words = plain.words().list()
  verb = try words.first()
  rest = words[1..]
  match verb {
    "sow" => parse_sow(rest)
    "water" => parse_water(rest)
    "sift" => :sift(parse_place(only_word(rest, "sift C3")))
    "look" => :look(parse_place(only_word(rest, "look C3")))
    "wait" => :wait(if rest.is_empty() { 1 } else { parse_amount(only_word(rest, "wait 4")) })
    "map" => :map(if rest.is_empty() { :plants } else { parse_chart(only_word(rest, "map poppy")) })
    "guide" =>
      :guide(if rest.is_empty() { none } else { parse_species(only_word(rest, "guide poppy")) })
    "help" | "?" => :help
    "quit" => if rest.is_empty() { :quit } else { fail Mistake.usage("quit") }
    else => fail Mistake.unknown_order(verb)
  }
}

fn only_word(words: [Str], example: Str) -> Str {
  [word] = words else fail Mistake.usage(example)
  word
}

fn parse_sow(words: [Str]) -> Order {
  if words.size < 3 { fail Mistake.usage("sow poppy C3 40") }
  last = words.size - 1
  :sow(parse_species(words[0]), parse_places(words[1..last]), parse_amount(words[last]))
}

fn parse_water(words: [Str]) -> Order {
  // An amount is the only word that doesn't begin with a letter.
  end = words.find_where(word => word == "to" or not word[0].is_letter()) else words.size
  usage = Mistake.usage("water C3 10, water C3 to 30, or just water C3")
  if end == 0 { fail usage }
  dose: Dose = match words[end..] {
    [] => :as_needed
    ["to", soak] => :up_to(parse_amount(soak))
    [liters] if liters != "to" => :exactly(parse_amount(liters))
    else => fail usage
  }

  :water(parse_places(words[..end]), dose)
}

fn parse_chart(word: Str) -> Chart {
  if word == "water" { :water } else { :seed(parse_species(word)) }
}

// The start of a name will do, since no two begin with the same letter.
fn parse_species(word: Str) -> Species {
  Species.all.first_where(species => species.name.starts_with(word))
    else fail Mistake.bad_species(word)
}

fn parse_amount(word: Str) -> Amount {
  number = word.to_int() else fail Mistake.bad_amount(word)
  Amount.of(number) else fail Mistake.bad_amount(word)
}

// A patch that's named twice counts once.
fn parse_places(words: [Str]) -> List<Place> {
  var named = Set<Place>()
  for word in words { named.extend(parse_block(word)) }
  all_places.filter(place => named.has(place))
}

fn parse_block(word: Str) -> List<Place> {
  if word == "all" { return all_places }
  (first, second) = word.cut(':')
  (a, b) = (parse_place(first), parse_place(second else first))
  all_places.filter(
    place => is_between(place.column, a.column, b.column) and is_between(place.row, a.row, b.row)
  )
}

fn is_between(n: Int, a: Int, b: Int) -> Bool { min(a, b) <= n <= max(a, b) }

fn parse_place(word: Str) -> Place {
  if word.size == 2
      and Column.of(Int(word[0]) - 'a') is some(column)
      and Row.of(Int(word[1]) - '1') is some(row) {
    return Place { column, row }
  }

  fail Mistake.bad_place(word)
}
