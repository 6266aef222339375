import ./playing { after }

test "sowing, watering and sifting each say what they did" {
  expect after(["sow poppy c3:d3 50"])
    == "You sow 100 poppy seed in C3 and D3. The tin has 100 left."
  expect after(["water c3 to 30"])
    == "You pour 18 L. The barrel has 230 left.\nThat's enough to wake any poppy in C3."
  expect after(["water c3 to 29"]) == "You pour 17 L. The barrel has 231 left."
  expect after(["sow saguaro c3 9", "sift c3"])
    .starts_with("You sift C3, count 8 poppy, 5 lupine, 6 datura, 3 hedgehog and 9 saguaro seed")
}

test "a refused order says why, and costs nothing" {
  expect after(["water all 6"]) == "Nothing poured: that takes 288 L, and the barrel has 248."
  expect after(["sow ghostflower a1 1"])
    == "Nothing sown: that takes 1 ghostflower seed, and the tin has 0."
  expect after([each("sow saguaro shade 7", "water lupine")]) == "There's no such patch just now."
  expect after(["sift a1", "sift a1", "sift a1", "sift a1"]).starts_with("There's no time")
  expect after(["water all 6", "sow poppy all 5", "dance", "map"]) == after(["map"])
}
