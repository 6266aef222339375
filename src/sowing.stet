// The gardener's one way to sow, for typed and standing orders alike.
import ./chance { Count }
import ./garden { Garden }
import ./notebook { Notebook }
import ./place { Place }
import ./species { Species }

// The estimate is never shown the soil, so it has to be told. A refused sowing isn't noted.
pub fn sow_and_note(
  species: Species,
  places: [Place],
  count: Count,
  edit garden: Garden,
  edit notebook: Notebook,
) {
  garden.sow(species, places, count)
  notebook.note_sowing(species, places, count)
}
