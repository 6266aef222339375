// The plot as the player finds it: bare ground, with drifts of old seed hidden in it.
import random
import ./chance { Count }
import ./patch { Ground, Patch }
import ./place { Place, all_places, columns, patch_count, rows }
import ./species { Species }

// `peak` is about how many seeds lie at the middle of a drift.
data Drifts { count: Count, peak: Count }

table drifts_of(species: Species) -> Drifts {
  :poppy                    => Drifts { count: 3, peak: 60 }
  :lupine or :datura        => Drifts { count: 2, peak: 45 }
  :ghostflower              => Drifts { count: 1, peak: 60 }
  :brittlebush or :hedgehog => Drifts { count: 1, peak: 8 }
  :creosote                 => Drifts { count: 1, peak: 6 }
  :saguaro                  => Drifts { count: 0, peak: 0 }
}

// What the average patch of the average plot starts with. A drift holds about 2.8 times its peak.
pub fn typical_seed(species: Species) -> F64 {
  drifts = drifts_of(species)
  F64(drifts.count * drifts.peak) * 2.8 / F64(patch_count)
}

pub fn draw_plot(edit rng: random.Rng) -> List<Patch> {
  claim result.size == patch_count

  wash_rows = draw_wash(edit rng)
  var patches =
    all_places.map(place => Patch(draw_ground(place, wash_rows[place.column], edit rng)))
  for species in Species.all {
    for _ in 0..drifts_of(species).count { bury_drift(edit patches, species, edit rng) }
  }

  patches
}

// The wash wanders from west to east. Returns its row in each column.
fn draw_wash(edit rng: random.Rng) -> List<Int> {
  var row = rng.between(1, rows - 2)
  List.filled_by(columns, _ => {
    row = (row + rng.between(-1, 1)).clamp(0, rows - 1)
    row
  })
}

fn draw_ground(place: Place, wash_row: Int, edit rng: random.Rng) -> Ground {
  distance = (place.row - wash_row).abs()
  if distance == 0 { :wash } else if distance + rng.below(2) >= 4 { :rock } else { :sand }
}

// A drift thins to a third with each step from its middle.
fn bury_drift(edit patches: [Patch], species: Species, edit rng: random.Rng) {
  middle = all_places[rng.below(patch_count)]
  for place in all_places {
    count =
      drifts_of(species).peak * rng.between(60, 140) / (100 * Int(3).pow(middle.steps_to(place)))
    patches[place.index()].bury(species, count)
  }
}

test "every plot starts bare, with a wash and a drift of ghostflower" (seed: u32) {
  var rng = random.new(seed)
  patches = draw_plot(edit rng)
  expect patches.all(patch => patch.stands.is_empty())
  expect patches.count(patch => patch.ground == :wash) == columns
  expect patches.count(patch => patch.bank(:ghostflower).buried >= 36) == 1
}
