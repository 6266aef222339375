// Plays the lines on plot 1, and returns the reply to the last.
fn after(lines: [Str]) -> Text {
  var game = Game(1), reply = List<Text>()
  for line in lines { reply = game.reply(line) }
  reply.join("\n")
}

test "sowing, watering and sifting each say what they did" {
  expect after(["sow poppy c3:d3 50"])
    == "You sow 100 poppy seed in C3 and D3. The tin has 100 left."
  expect after(["water c3 to 30"])
    == "You pour 18 L. The barrel has 230 left.\nThat's enough to wake any poppy in C3."
  expect after(["water c3 to 29"]) == "You pour 17 L. The barrel has 231 left."
  expect after(["sow saguaro c3 9", "sift c3"])
    .starts_with("You sift C3, count 8 poppy, 5 lupine, 6 datura, 3 hedgehog and 9 saguaro seed")
}

test "species that a soak could wake in the same patches are listed together" {
  expect after(["water c3 to 35", "water d3 to 30", "map"])
    .replace("\n", " ")
    .ends_with("wake any poppy in C3 and D3; brittlebush and hedgehog in C3.")
}

test "a refused order says why, and costs nothing" {
  expect after(["water all 6"]) == "Nothing poured: that takes 288 L, and the barrel has 248."
  expect after(["sow ghostflower a1 1"])
    == "Nothing sown: that takes 1 ghostflower seed, and the tin has 0."
  expect after([each("sow saguaro shade 7", "water lupine")]) == "There's no such patch just now."
  expect after(["sift a1", "sift a1", "sift a1", "sift a1"]).starts_with("There's no time")
  expect after(["water all 6", "sow poppy all 5", "dance", "map"]) == after(["map"])
}

test "the status warns of thirst, and watering ends it" {
  lines: List<Str> = ["sow poppy c3:d3 50", "water c3:d3 to 30", "wait 2"]
  expect after(lines).ends_with("Thirsty: C3 and D3. 'water all' would take 30 L.")
  expect after(lines + ["water all", "wait"]).contains("Blossoms: 40.")
}

test "the game ends with the thirtieth summer, however long the wait" {
  var game = Game(1)
  expect game.reply("wait 119").any(line => line.starts_with("SUMMER, year 30 of 30."))
  expect not game.is_finished()
  _ = game.reply(each("wait", "wait 1000000"))
  expect game.is_finished()
}

test "sifting and looking change nothing that grows" {
  expect after(["sift c3", "map poppy", "wait 40", "map water"]) == after(["wait 40", "map water"])
}

// Reads the counts back out of a sift's reply, in the order of `Species.all`.
fn counts_told(reply: [Text]) -> List<Int> {
  text = reply.join(" ").replace(",", "")
  words = text.words().list()
  Species.all.map(species => {
    at = words.find(species.name) else return 0
    words[at - 1].to_int() else panic("a count comes before each name")
  })
}

test "the sample that the player reads is what's in the soil, in every patch" {
  var game = Game(u32(each(1..=3)))
  _ = game.reply(each("", "wait 9"))
  for place in all_places {
    var sifter = copy game
    reply = sifter.reply("sift {place}")
    expect reply[0].starts_with("You sift {place}, ")
    expect counts_told(reply)
      == Species.all.map(species => Int(game.garden.patch(place).bank(species).buried))
  }
}
