const c3 = Place { column: 2, row: 2 }
const just_c3: List<Area> = [:block([c3])]

fn chore(task: Task, areas: [Area]) -> Order { :chore(Chore { task, areas }) }

fn watered(line: Str, garden: Garden = Garden(1)) -> Text {
  some(:chore(Chore { task: :water(_), areas })) = parse(line) else panic("not a watering")
  places_in(areas, garden).map(place => "{place}").join(" ")
}

test "each order" {
  expect parse("sow poppy c3 40") == chore(:sow(:poppy, 40), just_c3)
  expect parse("water c3 10") == chore(:water(:exactly(10)), just_c3)
  expect parse("water c3 to 30") == chore(:water(:up_to(30)), just_c3)
  expect parse("water all") == chore(:water(:as_needed), [:block(all_places)])
  expect parse("pull poppy c3") == :pull(:poppy, just_c3)
  expect parse("pull hed shade hed") == :pull(:hedgehog, [:shade, :growing(:hedgehog)])
  expect parse("pull hed cre sag") == :pull(:hedgehog, [:growing(:creosote), :growing(:saguaro)])
  expect parse("sift c3") == :sift(c3)
  expect parse("look c3") == :look(c3)
  expect parse("wait") == :wait(1)
  expect parse("wait 4") == :wait(4)
  expect parse("map") == :map(:plants)
  expect parse("map water") == :map(:water)
  expect parse("map lupine") == :map(:seed(:lupine))
  expect parse("guide") == :guide(none)
  expect parse("guide datura") == :guide(:datura)
  expect parse("help") == :help
  expect parse("quit") == :quit
}

test "the orders that manage standing orders" {
  expect parse("orders") == :orders
  expect parse("cancel 2") == :cancel(2)
  expect parse("first 1000000") == :first(1_000_000)
  verb = each("cancel", "first")
  expect parse("{verb} {each("", "1 2")}") fails :usage(example) and example == "{verb} 2"
}

test "a standing order has a time, and the same chore as when it's typed alone" {
  years: List<(Str, Outlook?)> = [
    ("", none),
    ("dry ", :dry),
    ("ordinary ", :ordinary),
    ("wet ", :wet),
  ]
  seasons: List<(Str, Season?)> = [("season", none), ("autumn", :autumn), ("summer", :summer)]
  (year, outlook) = each(years)
  (when, season) = each(seasons)
  alone = each("sow pop c3 shade 4", "water lupine", "water c3 to 30")
  some(:chore(given)) = parse(alone) else panic("not a chore")
  words = "every {year}{when} {alone}"
  expect parse(words) == :every(StandingOrder { outlook, season, chore: given, words })
}

fn complaint(line: Str) -> Text {
  _ = parse(line) catch mistake { return mistake.message() }
  panic("'{line}' was understood")
}

test "a mistake within a standing order gets the reply that it gets alone" {
  alone = each("sow", "sow rose z9 0", "sow poppy z9 0", "sow poppy a1 0", "water", "water a1 to")
  expect complaint("every wet spring {alone}") == complaint(alone)
}

test "any other bad standing order is shown an example" {
  rest = each(
    "",
    "wet",
    "wet season",
    "water a1",
    "aut water a1",
    "monday water z9",
    "autumn wet water a1",
    "wet dry autumn water a1",
    "autumn winter water a1",
    "autumn sift z9",
    "autumn pull poppy c3",
    "autumn dance",
    "autumn every autumn water a1",
  )
  expect complaint("every {rest}") == "Write it like this: every autumn water C3 to 30"
}

test "a bad pull is told of its first mistake" {
  expect complaint("pull {each("", "poppy", "c3", "poppy ,")}")
    == "Write it like this: pull poppy C3"
  expect parse("pull rose z9") fails :bad_species("rose")
  expect parse("pull poppy c3 5") fails :bad_place("5")
}

test "case, spacing and shortened names don't matter" {
  expect parse("  SOW\tSag  C3, 7 ") == chore(:sow(:saguaro, 7), just_c3)
  expect parse(each("", "  ", ",")) is none
}

test "a block runs between any two corners, and overlaps count once" {
  expect watered("water b2:c3") == "B2 C2 B3 C3"
  expect watered("water c2:b3 b2,h6 5") == "B2 C2 B3 C3 H6"
}

test "patches can be named by what grows in them" {
  var garden = Garden(1)
  garden.sow(:brittlebush, [c3], 40)
  _ = garden.water([c3], :up_to(35))
  _ = garden.pass_season()
  expect watered("water brittlebush a1", garden) == "A1 C3"
  expect watered("water creosote", garden) == ""
  expect watered("water shade", garden) == ""
  for _ in 0..4 {
    _ = garden.water([c3], :as_needed)
    _ = garden.pass_season()
  }

  expect watered("water shade", garden) == "C3"
}

test "grown flowers give no shade" {
  var garden = Garden(1)
  garden.sow(:poppy, [c3], 50)
  _ = garden.water([c3], :up_to(30))
  for _ in 0..2 { _ = garden.pass_season() }
  expect garden.patch(c3).stands.any(stand => stand.is_grown())
  expect watered("water shade", garden) == ""
}

test "a patch has to be on the plot" {
  expect parse(
    "water {each("i1", "a0", "a7", "a11", "a", "b", "a1:", "a1:b2:c3")}"
  ) fails :bad_place(_)
  expect parse("sift {each("all", "a1:a2", "é")}") fails :bad_place(_)
}

test "an amount has to be a sensible whole number" {
  word = each("0", "-5", "1.5", "1000001", "99999999999999999999")
  expect parse(
    "{each("water a1", "water a1 to", "sow poppy a1", "wait", "cancel", "first")} {word}"
  ) fails :bad_amount(_)
}

test "missing or extra words are refused" {
  line = each(
    "sow poppy a1",
    "water",
    "water 5",
    "water a1 to",
    "water a1 5 5",
    "sift a1 a2",
    "quit it",
    "orders 2",
  )
  expect parse(line) fails :usage(_)
}

test "an unknown word is shown without its control characters" {
  expect Mistake.unknown_order("a\u{1b}b").message() == "I don't know 'a\u{fffd}b'. Try 'help'."
}

test "no line crashes the parser" (verb: u8, rest: Text) {
  verbs = [
    "",
    "sow",
    "sow poppy",
    "water",
    "pull",
    "pull poppy",
    "sift",
    "look",
    "wait",
    "map",
    "guide",
    "every",
    "every wet",
    "every season",
    "every dry autumn water",
    "cancel",
    "first",
    "orders",
  ]
  _ = parse("{verbs[Int(verb) % verbs.size]} {rest}") catch _ { none }
}
