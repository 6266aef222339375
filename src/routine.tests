// Keeping the list of standing orders. The tests of what they do are in routine/, beside the code.
import server/scenarios
import ./main { check_transcript }
import ./playing { after }

// Plays the lines, and returns what the last reply says about standing orders.
pub fn order_lines(lines: [Str], plot: u32 = 1) -> List<Text> {
  after(lines, plot).lines().filter(line => line.starts_with("Order ")).map(line => Text(line))
}

const three_orders: List<Text> = [
  "every winter water a1",
  "every spring water b1",
  "every summer water c1",
]

test "standing orders are listed as typed, in lower case with single spaces" {
  expect after(["orders"]) == "No standing orders."
  expect after([" Every  WET\tspring sow Sag D3, C3 07"]) == "1. every wet spring sow sag d3 c3 07"
  expect after(["every spring water{" a1:b2".repeat(12)}"]).lines()
    == ["1. every spring water{" a1:b2".repeat(9)}", "a1:b2 a1:b2 a1:b2"]
}

test "cancel and first keep the others in order, and number them afresh" {
  expect after(three_orders + ["cancel 1"]) == "1. every spring water b1\n2. every summer water c1"
  expect after(three_orders + ["first 3"])
    == "1. every summer water c1\n2. every winter water a1\n3. every spring water b1"
  expect after(three_orders + ["first 1"]) == after(three_orders)
  expect after(three_orders + ["cancel 3", "cancel 2", "cancel 1"]) == "No standing orders."
}

test "a number past the list is refused, and changes nothing" {
  lines = three_orders + ["{each("cancel", "first")} 4"]
  expect after(lines) == "There's no standing order 4."
  expect after(lines + ["orders"]) == after(three_orders)
}

test "there's room for twenty standing orders" {
  twenty = List.filled_by(20, at => "every spring water a1 {at + 1}")
  expect after(twenty).ends_with("\n20. every spring water a1 20")
  expect after(twenty + ["every winter water b1"]) == "You can have only 20 standing orders."
  expect after(twenty + ["every winter water b1", "orders"]) == after(twenty)
  expect after(twenty + ["every winter water z9"]).starts_with("'z9' isn't a patch.")
  expect after(twenty + ["first 20"]).starts_with("1. every spring water a1 20\n")
  expect after(twenty + ["cancel 1", "every winter water b1"])
    .ends_with("20. every winter water b1")
}

test "a twenty-first standing order is refused" with scenarios {
  typed = List.filled_by(21, at => "every spring water A1 {at + 1}") + ["cancel 20"]
  entries = List.filled_by(20, at => "{at + 1}. every spring water a1 {at + 1}")
  var replies = List.filled_by(20, at => entries[..at + 1].join("\n"))
  replies.push("You can have only 20 standing orders.")
  replies.push(entries[..19].join("\n"))
  replies.push("After 0 seasons, plot 1 has had 0 blossoms.\nLeft alone, it would have had 0.")
  check_transcript(typed.map(line => line[..]), replies.join("\n\n"))
}

test "bad standing orders are refused" with scenarios {
  typed: List<Str> = [
    "orders",
    "every autumn",
    "every monday water C3",
    "every wet water C3",
    "every autumn sift C3",
    "every autumn water Z9",
    "every autumn sow poppy C3",
    "cancel 1",
    "every winter water C3 10",
    "first 7",
    "cancel",
    "cancel x",
    "orders",
    "map",
  ]
  expected = """
    No standing orders.

    Write it like this: every autumn water C3 to 30

    Write it like this: every autumn water C3 to 30

    Write it like this: every autumn water C3 to 30

    Write it like this: every autumn water C3 to 30

    'z9' isn't a patch. They run from A1 to H6.

    Write it like this: sow poppy C3 40

    There's no standing order 1.

    1. every winter water c3 10

    There's no standing order 7.

    Write it like this: cancel 2

    'x' isn't a whole number from 1 to a million.

    1. every winter water c3 10

       A     B     C     D     E     F     G     H                  Buried  Tin
    1  ^     ^     ^     ^     ^     .     .     .     poppy          504?  200
    2  .     .     .     .     .     .     .     .     lupine         252?  100
    3  .     .     .     .     .     ~     ~     .     datura         252?  100
    4  ~     ~     ~     .     ~     .     .     ~     ghostflower    168?    0
    5  .     .     .     ~     .     .     .     .     brittlebush     22?   40
    6  .     .     .     .     .     ^     ^     .     creosote        17?   40
       p young  P grown  * bloomed  ! thirsty          hedgehog        22?   40
       x died   . sand   ~ wash     ^ rock             saguaro          0?   40

    AUTUMN, year 1 of 30. Barrel: 248 of 400 L. Sifts: 3. Blossoms: 0.
    Ordinary year. This season's rain: 12 L a patch.

    After 0 seasons, plot 1 has had 0 blossoms.
    Left alone, it would have had 0.
    """
  check_transcript(typed, expected)
}
