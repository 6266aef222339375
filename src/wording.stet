// Helpers for putting sentences together.
import unicode/wrapping
import ./place { Place }

// Gives "a", "a and b" or "a, b and c".
pub fn listed(items: [Text], conjunction: Str = "and") -> Text {
  if items.size < 2 { return items.join("") }
  last = items.size - 1
  "{items[..last].join(", ")} {conjunction} {items[last]}"
}

// Names a few patches, and only counts more than that.
pub fn whereabouts(places: [Place]) -> Text {
  if places.size > 4 { "{places.size} patches" } else { listed(places.map(place => "{place}")) }
}

pub fn capitalized(word: Str) -> Text { word[..1].upper_ascii() + word[1..] }

// Breaks a paragraph into lines that fit a terminal.
pub fn wrapped(text: Str) -> List<Text> {
  wrapping.at_spaces(text.replace("\n", " "), 79.0, word => F64(word.char_count()))
}

expect [listed([]), listed(["a"]), listed(["a", "b", "c"])] == ["", "a", "a, b and c"]
expect wrapped("one\ntwo") == ["one two"]
