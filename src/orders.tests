const c3 = Place { column: 2, row: 2 }
const just_c3: List<Area> = [:block([c3])]

fn chore(task: Task, areas: [Area]) -> Order { :chore(Chore { task, areas }) }

fn watered(line: Str, garden: Garden = Garden(1)) -> Text {
  some(:chore(Chore { task: :water(_), areas })) = parse(line) else panic("not a watering")
  places_in(areas, garden).map(place => "{place}").join(" ")
}

test "each order" {
  expect parse("sow poppy c3 40") == chore(:sow(:poppy, 40), just_c3)
  expect parse("water c3 10") == chore(:water(:exactly(10)), just_c3)
  expect parse("water c3 to 30") == chore(:water(:up_to(30)), just_c3)
  expect parse("water all") == chore(:water(:as_needed), [:block(all_places)])
  expect parse("sift c3") == :sift(c3)
  expect parse("look c3") == :look(c3)
  expect parse("wait") == :wait(1)
  expect parse("wait 4") == :wait(4)
  expect parse("map") == :map(:plants)
  expect parse("map water") == :map(:water)
  expect parse("map lupine") == :map(:seed(:lupine))
  expect parse("guide") == :guide(none)
  expect parse("guide datura") == :guide(:datura)
  expect parse("help") == :help
  expect parse("quit") == :quit
}

test "case, spacing and shortened names don't matter" {
  expect parse("  SOW\tSag  C3, 7 ") == chore(:sow(:saguaro, 7), just_c3)
  expect parse(each("", "  ", ",")) is none
}

test "a block runs between any two corners, and overlaps count once" {
  expect watered("water b2:c3") == "B2 C2 B3 C3"
  expect watered("water c2:b3 b2,h6 5") == "B2 C2 B3 C3 H6"
}

test "patches can be named by what grows in them" {
  var garden = Garden(1)
  garden.sow(:brittlebush, [c3], 40)
  _ = garden.water([c3], :up_to(35))
  _ = garden.pass_season()
  expect watered("water brittlebush a1", garden) == "A1 C3"
  expect watered("water creosote", garden) == ""
  expect watered("water shade", garden) == ""
  for _ in 0..4 {
    _ = garden.water([c3], :as_needed)
    _ = garden.pass_season()
  }

  expect watered("water shade", garden) == "C3"
}

test "grown flowers give no shade" {
  var garden = Garden(1)
  garden.sow(:poppy, [c3], 50)
  _ = garden.water([c3], :up_to(30))
  for _ in 0..2 { _ = garden.pass_season() }
  expect garden.patch(c3).stands.any(stand => stand.is_grown())
  expect watered("water shade", garden) == ""
}

test "a patch has to be on the plot" {
  expect parse(
    "water {each("i1", "a0", "a7", "a11", "a", "b", "a1:", "a1:b2:c3")}"
  ) fails :bad_place(_)
  expect parse("sift {each("all", "a1:a2", "é")}") fails :bad_place(_)
}

test "an amount has to be a sensible whole number" {
  word = each("0", "-5", "1.5", "1000001", "99999999999999999999")
  expect parse(
    "{each("water a1", "water a1 to", "sow poppy a1", "wait")} {word}"
  ) fails :bad_amount(_)
}

test "missing or extra words are refused" {
  line =
    each("sow poppy a1", "water", "water 5", "water a1 to", "water a1 5 5", "sift a1 a2", "quit it")
  expect parse(line) fails :usage(_)
}

test "an unknown word is shown without its control characters" {
  expect Mistake.unknown_order("a\u{1b}b").message() == "I don't know 'a\u{fffd}b'. Try 'help'."
}

test "no line crashes the parser" (verb: u8, rest: Text) {
  verbs = ["", "sow", "sow poppy", "water", "sift", "look", "wait", "map", "guide"]
  _ = parse("{verbs[Int(verb) % verbs.size]} {rest}") catch _ { none }
}
