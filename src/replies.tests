import server/scenarios
import ./main { check_transcript }
import ./playing { after }

test "sowing, watering and sifting each say what they did" {
  expect after(["sow poppy c3:d3 50"])
    == "You sow 100 poppy seed in C3 and D3. The tin has 100 left."
  expect after(["water c3 to 30"])
    == "You pour 18 L. The barrel has 230 left.\nThat's enough to wake any poppy in C3."
  expect after(["water c3 to 29"]) == "You pour 17 L. The barrel has 231 left."
  expect after(["sow saguaro c3 9", "sift c3"])
    .starts_with("You sift C3, count 8 poppy, 5 lupine, 6 datura, 3 hedgehog and 9 saguaro seed")
}

test "a refused order says why, and costs nothing" {
  expect after(["water all 6"]) == "Nothing poured: that takes 288 L, and the barrel has 248."
  expect after(["sow ghostflower a1 1"])
    == "Nothing sown: that takes 1 ghostflower seed, and the tin has 0."
  expect after([each("sow saguaro shade 7", "water lupine")]) == "There's no such patch just now."
  expect after(["sift a1", "sift a1", "sift a1", "sift a1"]).starts_with("There's no time")
  expect after(["water all 6", "sow poppy all 5", "dance", "map"]) == after(["map"])
}

test "mistakes and refusals cost nothing, and the barrel can give its last liter" with scenarios {
  typed: List<Str> = [
    "dance",
    "",
    "sow poppy A1:C1 67",
    "sow ghost A1 1",
    "water shade",
    "water C3 to 12",
    "water C3 1,000",
    "water C3 249",
    "water C3 248",
    "water D3 1",
    "quit now",
    "quit",
    "wait",
  ]
  expected = """
    I don't know 'dance'. Try 'help'.

    Nothing sown: that takes 201 poppy seed, and the tin has 200.

    Nothing sown: that takes 1 ghostflower seed, and the tin has 0.

    There's no such patch just now.

    It has had that much already.

    Write it like this: water C3 10, water C3 to 30, or just water C3

    Nothing poured: that takes 249 L, and the barrel has 248.

    You pour 248 L. The barrel has 0 left.
    That's enough to wake any poppy, lupine, datura, brittlebush and hedgehog in
    C3.

    Nothing poured: that takes 1 L, and the barrel has 0.

    Write it like this: quit

    After 0 seasons, plot 1 has had 0 blossoms.
    Left alone, it would have had 0.
    """
  check_transcript(typed, expected)
}
