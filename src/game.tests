// That time passes as it's told to, and that typed orders reach the garden.
import ./place { all_places }
import ./playing { after, expect_same_garden }

test "the game ends with the thirtieth summer, however long the wait" {
  var game = Game(1)
  expect game.reply("wait 119").any(line => line.starts_with("SUMMER, year 30 of 30."))
  expect not game.is_finished()
  _ = game.reply(each("wait", "wait 1000000"))
  expect game.is_finished()
}

test "a long wait reports each season under its own name" {
  headings = after(["wait 3", "wait 3"]).lines().filter(line => line.contains(" passes."))
  expect headings.map(line => Text(line.cut('.').0))
    == ["Summer of year 1 passes", "Autumn of year 2 passes", "Winter of year 2 passes"]
}

// Two neighboring patches, so that the orders often meet.
type Spot = Int where 0 <= it <= 1
type Pinch = Int where 1 <= it <= 60
type Pause = Int where 1 <= it <= 3

type Step =
  | sow(Species, Spot, Pinch)
  | pour(Spot, Pinch)
  | top_up(Spot, Pinch)
  | tend(Spot)
  | sift(Spot)
  | wait(Pause)

type Steps = List<Step> where it.size <= 30

// Sowing and watering run from A1 to the spot.
fn typed(step: Step) -> Text {
  match step {
    :sow(species, spot, count) => "sow {species.name} a1:{all_places[spot]} {count}"
    :pour(spot, liters) => "water a1:{all_places[spot]} {liters}"
    :top_up(spot, liters) => "water a1:{all_places[spot]} to {liters}"
    :tend(spot) => "water a1:{all_places[spot]}"
    :sift(spot) => "sift {all_places[spot]}"
    :wait(seasons) => "wait {seasons}"
  }
}

fn do_by_hand(step: Step, edit garden: Garden, edit notebook: Notebook) {
  match step {
    :sow(species, spot, count) => {
      garden.sow(species, all_places[..spot + 1], count)
      notebook.note_sowing(species, all_places[..spot + 1], count)
    }
    :pour(spot, liters) => _ = garden.water(all_places[..spot + 1], :exactly(liters))
    :top_up(spot, liters) => _ = garden.water(all_places[..spot + 1], :up_to(liters))
    :tend(spot) => _ = garden.water(all_places[..spot + 1], :as_needed)
    :sift(spot) => notebook.note_sample(garden.sift(all_places[spot]))
    :wait(seasons) => for _ in 0..seasons { notebook.note_season(garden.pass_season()) }
  }
}

test "each typed order reaches the garden and the estimate, once" (number: u32, steps: Steps) {
  var game = Game(number), garden = Garden(number), notebook = Notebook()
  for step in steps {
    _ = game.reply(typed(step))

    // Both have to refuse, or they'd differ.
    do_by_hand(step, edit garden, edit notebook) catch _ {}
    expect game.notebook == notebook
    expect_same_garden(game.garden, garden)
  }
}
