const c3 = Place { column: 2, row: 2 }

fn told(seeds: [Count]) -> Text { report(c3, finds_in(seeds)).join("\n") }

test "empty soil has no seed" {
  expect told([0, 0, 0, 0, 0, 0, 0, 0]) == "You sift C3, and find no seed."
}

test "a lone seed of any species is reported" {
  species = each(Species.all)
  expect told(Species.all.map(each => if each == species { 1 } else { 0 }))
    == "You sift C3, count 1 {species.name} seed, and put it all back."
}

test "a long report is wrapped, and loses nothing" {
  expect told([1_234_567, 1, 2, 1000, 4, 5, 6, 7]) == """
    You sift C3, count 1,234,567 poppy, 1 lupine, 2 datura, 1,000 ghostflower, 4
    brittlebush, 5 creosote, 6 hedgehog and 7 saguaro seed, and put it all back.
    """
}
