// Tells the player what a sample held.
import ./chance { Count }
import ./place { Place }
import ./species { Species }
import ./wording { listed, wrapped }

// Gives phrases such as "12 poppy". The seed is counted in the order of `Species.all`.
pub fn finds_in(seeds: [Count]) -> List<Text> {
  require seeds.size == Species.all.size

  // Every species that's there is named with its count, however rare, and nothing else is.
  claim result.size == Species.all.count(species => seeds[Int(species)] > 0)
  claim every species: Species {
    count = seeds[Int(species)]
    count == 0 or any find in result {
      find.bytes == decimal_with_commas(count) + [' '] + species.name.bytes
    }
  }

  Species.all
    .filter(species => seeds[Int(species)] > 0)
    .map(species => "{seeds[Int(species)].with_commas()} {species.name}")
}

pub fn report(place: Place, finds: [Text]) -> List<Text> {
  if finds.is_empty() { return ["You sift {place}, and find no seed."] }
  wrapped("You sift {place}, count {listed(finds)} seed, and put it all back.")
}
