import ./adducts { Adduct }
import ./masses { Mz }

const protonated = 181_070_664
const sodiated = 203_052_609

// The first feature is the strongest, and so on.
fn groups_of(ions: [(Mz, features.Millis)]) -> Groups {
  var groups = Groups(Settings { ppm: 5, window: 5000 })
  for at, (mz, time) in ions {
    _ = groups.add(Feature { name: "f{at}", mz, charge: 1, time, intensity: 100 - at })
  }

  groups
}

fn Groups.apexes(self) -> List<FeatureId> { @placements.map(placement => placement.apex) }

// Offers some features to an apex that's read as `adduct`.
fn Groups.draft(self, apex: FeatureId, adduct: Adduct, offered: [FeatureId]) -> Draft {
  reading = @features[apex].read_as(adduct, 0) else panic("not a reading")
  drafts.gather(Member { id: apex, reading }, offered, @features, @settings) else panic("no parent")
}

test "a feature joins a stronger one that it fits, and no other" {
  var groups = groups_of([(protonated, 0), (sodiated, 5000), (sodiated, 5001), (sodiated + 901, 0)])
  var moves = List<Move>()
  expect groups.draft(1, :sodium, [0]).members.size == 1

  groups.adopt(groups.draft(0, :proton, [3, 1, 2, 1]), edit moves)
  expect groups.apexes() == [0, 0, 2, 3]
  expect groups.members(0) == [0, 1]
  expect groups.placements[1].reading == Reading { adduct: :sodium, step: 0, mass: 180_063_388 }
  expect moves.map(move => (move.id, move.from.reading.adduct)) == [(1, :proton)]
}

test "an apex that joins another group leaves its followers behind" {
  var groups = groups_of([(protonated, 0), (protonated, 4000), (protonated, 8000)])
  var moves = List<Move>()
  groups.adopt(groups.draft(1, :proton, [2]), edit moves)
  groups.adopt(groups.draft(0, :proton, [1]), edit moves)
  expect groups.apexes() == [0, 0, 2]
  expect moves.map(move => (move.id, move.from.apex)) == [(2, 2), (1, 1), (2, 1)]
}

test "an apex that's read another way loses its followers" {
  var groups = groups_of([(sodiated, 0), (sodiated, 0)]), moves = List<Move>()
  groups.adopt(groups.draft(0, :proton, [1]), edit moves)
  groups.adopt(groups.draft(0, :sodium, []), edit moves)
  expect groups.apexes() == [0, 1]
  expect groups.members(0) == [0]
}

test "a follower that a new draft leaves out is left alone" {
  var groups = groups_of([(protonated, 0), (sodiated, 0), (sodiated, 0)]), moves = List<Move>()
  groups.adopt(groups.draft(0, :proton, [1]), edit moves)
  groups.adopt(groups.draft(0, :proton, [2]), edit moves)
  expect groups.apexes() == [0, 1, 0]
  expect groups.placements[1].reading.adduct == :proton
}
