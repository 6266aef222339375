import ./patch { Sprouting }
import ./stand { Fate }

fn quiet_plot() -> List<Story> { all_places.map(_ => Story { fates: [], sproutings: [] }) }

test "a season in which no seed came up is one line" {
  var stories = quiet_plot()
  stories[0].sproutings.push(Sprouting { species: :poppy, count: 0 })
  expect report(5, stories) == ["Winter of year 2 passes. Nothing stirs."]
}

test "events are added up by species and by cause" {
  var stories = quiet_plot()
  stories[0].fates.push(Fate { species: :poppy, died: 3, cause: :thirst, blossoms: 17 })
  stories[9].fates.push(Fate { species: :poppy, died: 20, cause: :thirst })
  stories[9].fates.push(Fate { species: :creosote, died: 1, cause: :robbed })
  for edit story in stories[..5] {
    story.sproutings.push(Sprouting { species: :datura, count: 2 })
  }

  expect report(2, stories) == [
    "Spring of year 1 passes.",
    "  Poppy: BLOOMED in A1, with 17 blossoms.",
    "  Poppy: 23 died of thirst, in A1 and B2.",
    "  Datura: 10 seeds sprouted in 5 patches.",
    "  Creosote: 1 died, robbed of water by a cactus, in B2.",
  ]
}

test "each death is told by its own cause" {
  (cause, words) = each(
    (Death.heat, "heat"),
    (Death.frost, "froze"),
    (Death.no_shade, "shade"),
    (Death.thirst, "thirst"),
    (Death.robbed, "robbed"),
    (Death.old_age, "old age"),
  )
  var stories = quiet_plot()
  stories[0].fates.push(Fate { species: :hedgehog, died: 1, cause })
  expect report(0, stories)[1].contains(words)
}
