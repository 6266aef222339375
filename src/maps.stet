// Draws the plot as text, in fewer than 80 columns.
import unicode
import ./garden { Garden }
import ./notebook { Notebook }
import ./patch { Ground, Patch, Story }
import ./place { Place, all_places, column_name, columns, rows }
import ./species { Form, Species }

const cell_width = 6
const map_width = 3 + columns * cell_width

table symbol(ground: Ground) -> Str {
  :rock => "^"
  :sand => "."
  :wash => "~"
}

fn grid(cell: fn(Place) -> Text) -> List<Text> {
  var heading = "   "
  for column in 0..columns { heading.add("{column_name(column)}".pad_end(cell_width)) }
  var lines: List<Text> = [heading.trim_end()]
  for row in 0..rows {
    var line = "{row + 1}  "
    for column in 0..columns {
      line.add("{cell(Place { column, row })} ".pad_end(cell_width))
    }

    lines.push(line.trim_end())
  }

  lines
}

// The plot as the last season left it, beside the estimate of what's underground.
pub fn plants(garden: Garden, last_season: [Story], notebook: Notebook) -> List<Text> {
  var map = grid(place => {
    patch = garden.patch(place)
    is_thirsty = not garden.is_over() and patch.shortfall(garden.season()) > 0
    plant_cell(patch, last_season[place.index()], is_thirsty)
  })

  map.push("   p young  P grown  * bloomed  ! thirsty")
  map.push("   x died   . sand   ~ wash     ^ rock")
  for at, line in seed_table(garden, notebook).lines() {
    map[at] = map[at].pad_end(map_width) + line
  }

  map
}

fn seed_table(garden: Garden, notebook: Notebook) -> Text {
  var table_rows: List<List<Text>> = [["", "Buried", "Tin"]]
  for species in Species.all {
    estimate = notebook.estimate(species, all_places).with_commas()
    table_rows.push([species.name, "{estimate}?", garden.in_tin(species).with_commas()])
  }

  unicode.format_table(table_rows, [:left, :right, :right])
}

fn plant_cell(patch: Patch, story: Story, is_thirsty: Bool) -> Text {
  var cell = ""
  for form in [Form.shrub, Form.cactus, Form.flower] { cell.add(letter_for(form, patch, story)) }
  if story.fates.any(fate => fate.blossoms > 0) { cell.add("*") }
  if is_thirsty { cell.add("!") }
  if not cell.is_empty() { return cell }
  if story.fates.any(fate => fate.died > 0) { "x" } else { symbol(patch.ground) }
}

// Flowers that have just bloomed are gone from the patch, but they're what the player came to see.
fn letter_for(form: Form, patch: Patch, story: Story) -> Text {
  blooms = story.fates.filter(fate => fate.species.form == form and fate.blossoms > 0)
  if blooms.max_by(fate => fate.blossoms) is some(best) { return best.species.letter.upper_ascii() }

  stands = patch.stands.filter(stand => stand.species.form == form)
  largest = stands.max_by(stand => stand.count) else return ""
  if largest.is_grown() { largest.species.letter.upper_ascii() } else { largest.species.letter }
}

pub fn water(garden: Garden) -> List<Text> {
  map = grid(place => {
    patch = garden.patch(place)
    mark = if patch.shortfall(garden.season()) > 0 { "!" } else { "" }
    "{patch.soak}{symbol(patch.ground)}{mark}"
  })

  titled("Liters that have reached each patch this season (! thirsty):", map)
}

pub fn seed(notebook: Notebook, species: Species) -> List<Text> {
  map = grid(place => {
    estimate = notebook.estimate(species, [place])
    if estimate == 0 { "." } else { "{estimate}" }
  })

  titled("Your estimate of the buried {species.name} seed. Sift a patch to be sure.", map)
}

fn titled(title: Str, map: [Text]) -> List<Text> {
  var lines: List<Text> = [title]
  lines.extend(map)
  lines
}
