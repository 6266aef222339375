// Where a patch is. Columns have letters and rows have numbers, so A1 is at the top left.

pub const columns = 8
pub const rows = 6
pub const patch_count = columns * rows

pub type Column = Int where 0 <= it < columns
pub type Row = Int where 0 <= it < rows

pub data Place { column: Column, row: Row }

Place is Shown {
  fn text(self) -> Text { "{column_name(@column)}{@row + 1}" }
}

pub fn column_name(column: Column) -> Char { Char(u8('A' + column)) }

// Row by row, in the order of their indexes.
pub const all_places: List<Place> =
  List.filled_by(patch_count, at => Place { column: at % columns, row: at / columns })

pub fn Place.index(self) -> Int { @row * columns + @column }

pub fn Place.steps_to(self, other: Place) -> Int {
  (@column - other.column).abs() + (@row - other.row).abs()
}

pub fn Place.neighbors(self) -> List<Place> { all_places.filter(other => @steps_to(other) == 1) }

expect all_places.map(place => place.index()) == List.filled_by(patch_count, at => at)
expect "{all_places[0]} {all_places[47]}" == "A1 H6"
expect all_places[0].neighbors().map(place => "{place}") == ["B1", "A2"]
expect all_places[15].neighbors().map(place => "{place}") == ["H1", "G2", "H3"]
