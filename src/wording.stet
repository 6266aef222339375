// Helpers for putting sentences together.
import unicode/wrapping
import ./garden { Stirring }
import ./place { Place }

// Gives "a", "a and b" or "a, b and c".
pub fn listed(items: [Text], conjunction: Str = "and") -> Text {
  if items.size < 2 { return items.join("") }
  last = items.size - 1
  "{items[..last].join(", ")} {conjunction} {items[last]}"
}

// Names a few patches, and only counts more than that.
pub fn whereabouts(places: [Place]) -> Text {
  if places.size > 4 { "{places.size} patches" } else { listed(places.map(place => "{place}")) }
}

// Gives a phrase such as "poppy in C3 and D3; lupine and hedgehog in D3", or none if nothing could
// wake. Species that could wake in just the same patches are named together.
pub fn stirring_seed(stirrings: [Stirring]) -> Text? {
  var names_by_places = Map<List<Place>, List<Text>>()
  for stirring in stirrings {
    names_by_places.get_or_insert(stirring.places, []).push(stirring.species.name)
  }

  groups = names_by_places.map((places, names) => "{listed(names)} in {whereabouts(places)}")
  if groups.is_empty() { none } else { groups.join("; ") }
}

pub fn capitalized(word: Str) -> Text { word[..1].upper_ascii() + word[1..] }

// Breaks a paragraph into lines that fit a terminal.
pub fn wrapped(text: Str) -> List<Text> {
  wrapping.at_spaces(text.replace("\n", " "), 79.0, word => F64(word.char_count()))
}

expect [listed([]), listed(["a"]), listed(["a", "b", "c"])] == ["", "a", "a, b and c"]
expect wrapped("one\ntwo") == ["one two"]
