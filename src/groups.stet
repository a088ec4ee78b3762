// The features of a batch, divided into groups. This module keeps every division valid, and leaves
// the choice of a good one to its caller.
must only panic explicitly

import ./drafts { Draft }
import ./features { Feature, Reading, Statement, Settings }
import ./masses

// Features are numbered from 0 as they arrive. A group goes by the id of its apex.
pub type FeatureId = Size

pub data Placement { apex: FeatureId, reading: Reading }

// A feature, and how its group reads it.
pub data Member { id: FeatureId, reading: Reading }

// A record that a feature was moved, and of where it had been.
pub data Move { id: FeatureId, from: Placement }

// Each list has an item for each feature. A group is an apex and its followers.
pub type Groups {
  pub readonly settings: Settings,
  pub readonly features: List<Feature> = [],
  pub readonly placements: List<Placement> = [],
  followers: List<Set<FeatureId>> = [],
} where placements.size == features.size and followers.size == features.size
  // **One group each.** A feature's apex leads a group, and only that group lists the feature.
  claim every placement in @placements {
    placement.apex < @placements.size and @placements[placement.apex].apex == placement.apex
  }
  claim every apex in 0..@followers.size {
    every id: FeatureId {
      @followers[apex].has(id)
        == (id != apex and id < @placements.size and @placements[id].apex == apex)
    }
  }

  // **Adducts.** A feature's adduct has its charge, and its mass is the one that the table and its
  // step imply.
  claim every id, placement in @placements {
    placement.reading.is_true_of(@features[id]) and placement.reading.step <= @settings.isotopes
  }

  // **Stated adducts.** A feature has any row and step that it states.
  claim every id, placement in @placements { placement.reading.is_as_stated(@features[id]) }

  // **Co-elution and agreement.** Every member fits its group's apex.
  claim every id, placement in @placements {
    placement.apex < @features.size
      and is_near(@features[id], @features[placement.apex], @settings)
      and masses.are_within(
        placement.reading.mass,
        @placements[placement.apex].reading.mass,
        @settings.ppm,
      )
  }

  // **Parents.** Every heavy peak that states nothing has a parent in its own group.
  claim every id in 0..@placements.size { has_parent(id, @placements, @features) }

// True if the feature needs no parent, or has one in its group.
pub spec fn has_parent(id: Int, placements: [Placement], all: [Feature]) -> Bool {
  placements.size == all.size
    and placements.get(id) is some(own)
    and placements.get(own.apex) is some(leader)
    and (not own.reading.needs_parent(all[id]) or any other in 0..all.size {
      placements[other].apex == own.apex
        and is_parent(
          all[other],
          placements[other].reading,
          all[id],
          own.reading,
          leader.reading.mass,
        )
    })
}

// The rule for two members of a group whose neutral mass is `mass` micro-daltons.
pub spec fn is_parent(
  parent: Feature,
  lower: Reading,
  heavy: Feature,
  upper: Reading,
  mass: Int,
) -> Bool {
  lower.adduct == upper.adduct
    and Int(lower.step) + 1 == Int(upper.step)
    and heavy.intensity * 500 * 1_000_000 <= parent.intensity * mass
}

pub spec fn is_near(member: Feature, apex: Feature, settings: Settings) -> Bool {
  member.intensity <= apex.intensity
    and apex.time - settings.window <= member.time <= apex.time + settings.window
}

// Where a feature was before some moves, given where it is after them.
pub spec fn origin(moves: [Move], id: Int, now: Placement) -> Placement {
  if moves.find_where(move => move.id == id) is some(at) { moves[at].from } else { now }
}

// True if `moves` has a record of every difference between the placements before and after.
pub spec fn accounts_for(moves: [Move], before: [Placement], after: [Placement]) -> Bool {
  before.size == after.size
    and (every move in moves { move.id < after.size })
    and every id in 0..after.size { origin(moves, id, after[id]) == before[id] }
}

// True if whatever the earlier moves accounted for, the later ones do too.
pub spec fn keeps_track(
  earlier: [Move],
  before: [Placement],
  later: [Move],
  after: [Placement],
) -> Bool {
  before.size == after.size
    and (every move in later { move.id < after.size or earlier.has(move) })
    and every id in 0..after.size {
      origin(later, id, after[id]) == origin(earlier, id, before[id])
    }
}

// **No mass is made up.** Whatever is taken for a heavy peak, its group also has that ion without
// carbon-13, or else at a step no higher that a station has stated. So an analyst isn't shown a
// molecule that no station saw or vouched for.
pub proof fn rests_on_a_known_peak(division: Groups, id: FeatureId) {
  require id < division.placements.size

  spec own = division.placements[id]
  claim any known, light in division.placements {
    light.apex == own.apex
      and light.reading.adduct == own.reading.adduct
      and light.reading.step <= own.reading.step
      and (light.reading.step == 0 or division.features[known].stated?.step == light.reading.step)
  }

  decreases own.reading.step

  if own.reading.needs_parent(division.features[id]) {
    parent = division.placements.find_where(other => {
      other.apex == own.apex
        and other.reading.adduct == own.reading.adduct
        and Int(other.reading.step) + 1 == Int(own.reading.step)
    })

    if parent is some(at) { rests_on_a_known_peak(division, at) }
  }
}

// **A station's word isn't overruled.** An ion of a known molecule is never listed under one of
// another mass.
pub proof fn has_its_stated_mass(division: Groups, id: FeatureId, statement: Statement) {
  require id < division.placements.size and division.features[id].stated == statement

  spec feature = division.features[id]
  claim masses.are_within(
    feature.mz * feature.charge - statement.adduct.shift - Int(statement.step) * 1_003_355,
    division.placements[division.placements[id].apex].reading.mass,
    division.settings.ppm,
  )
}

pub fn Groups.new(settings: Settings) -> Groups { Groups { settings } }

pub fn Groups.is_apex(self, id: FeatureId) -> Bool {
  require id < @placements.size

  @placements[id].apex == id
}

// A group's members apart from its apex, in their order of arrival.
pub spec fn followers_of(placements: [Placement], apex: Int) -> [Int] {
  claim every id in result {
    0 <= id < placements.size and id != apex and placements[id].apex == apex
  }

  claim every id in 0..placements.size {
    if id != apex and placements[id].apex == apex { result.has(id) }
  }

  claim every j in 0..result.size {
    every i in 0..j { result[i] < result[j] }
  }

  range_list(0, placements.size).filter(id => id != apex and placements[id].apex == apex)
}

// Lists a group, with its apex first, and then the others in the order that they arrived.
pub fn Groups.members(self, apex: FeatureId) -> List<FeatureId> {
  require apex < @placements.size and @placements[apex].apex == apex
  claim result == [apex] + followers_of(@placements, apex)
  claim every id: FeatureId {
    result.count(member => member == id)
      == if id < @placements.size and @placements[id].apex == apex { 1 } else { 0 }
  }

  var ids = @followers[apex].keys()
  prove every id: FeatureId {
    ids.count(member => member == id) == if @followers[apex].has(id) { 1 } else { 0 }
  }

  ids.sort()
  prove every id: FeatureId {
    ids.count(member => member == id) == if @followers[apex].has(id) { 1 } else { 0 }
  }

  spec expected = followers_of(@placements, apex)
  prove every j in 0..ids.size {
    every i in 0..j { ids[i] < ids[j] }
  }

  prove every id in ids { expected.has(id) }
  proof same_members_sorted<Int>(ids, expected, (a, b) => a < b)
  [apex] + ids
}

pub fn Groups.member_count(self, apex: FeatureId) -> Size {
  require apex < @placements.size and @placements[apex].apex == apex
  claim result == @members(apex).size
  claim result == 1 + followers_of(@placements, apex).size

  1 + @followers[apex].size
}

pub fn Groups.reserve(edit self, more: Size) {
  @features.reserve_exact(more)
  @placements.reserve_exact(more)
  @followers.reserve_exact(more)
}

// Adds a feature in a group of its own.
pub fn Groups.add(edit self, take feature: Feature) -> FeatureId {
  require not feature.states_step_above(@settings.isotopes)
  claim @features == old @features + [old feature] and result == (old @features).size
  claim @placements[..result] == old @placements

  id = @features.size
  @placements.push(alone(id, feature))
  @followers.push(Set())
  @features.push(feature)
  id
}

// Makes an apex's group the one that was drafted. A feature that loses its own place is left alone.
pub fn Groups.adopt(edit self, draft: Draft, edit moves: List<Move>) {
  proved require drafts.is_sound(draft.apex, draft.members, @features, @settings)
  require @placements[draft.apex.id].apex == draft.apex.id
  claim @features == old @features and @settings == old @settings
  claim keeps_track(old moves, old @placements, moves, @placements)

  apex = draft.apex.id
  newcomers = @make_way_for(draft, edit moves)
  spec before = @placements
  for at, member in newcomers {
    invariant @placements.size == before.size and @followers.size == before.size
    invariant every done in newcomers[..at] { is_placed(done, apex, @placements) }
    invariant every id in 0..before.size {
      @placements[id] == before[id] or newcomers[..at].any(done => done.id == id)
    }

    @placements[member.id] = Placement { apex, reading: member.reading }
    if member.id != apex { @followers[apex].add(member.id) }
  }

  prove every member in draft.members { is_placed(member, apex, @placements) }
  prove every member in draft.members { has_parent(member.id, @placements, @features) }
  prove every id in 0..before.size {
    draft.members.any(member => member.id == id)
      or (@placements[id] == before[id] and @placements[before[id].apex] == before[before[id].apex])
  }

  prove every id in 0..before.size { has_parent(id, before, @features) }
}

// Leaves each member of a draft alone, unless it's already in its place. Returns those that aren't.
fn Groups.make_way_for(edit self, draft: Draft, edit moves: List<Move>) -> List<Member> {
  proved require draft.members.has(draft.apex)
    and every member in draft.members { member.id < @placements.size }
  require @placements[draft.apex.id].apex == draft.apex.id
  claim @features == old @features and @settings == old @settings
  claim keeps_track(old moves, old @placements, moves, @placements)
  claim every member in draft.members {
    result.has(member) or is_placed(member, draft.apex.id, @placements)
  }

  claim every member in result {
    draft.members.has(member)
      and is_alone(member.id, @placements)
      and moves.any(move => move.id == member.id)
  }

  // A group that only gains members is kept, since it may be large. Any other is made afresh.
  apex = draft.apex.id
  var newcomers = draft.members.filter(
    member => @placements[member.id] != Placement { apex, reading: member.reading }
  )
  is_kept = newcomers.all(member => @placements[member.id].apex != apex)
    and draft.members.size - newcomers.size == @member_count(apex)
  if not is_kept {
    @disband(apex, edit moves)
    newcomers = draft.members
  }

  for at, member in newcomers {
    invariant keeps_track(old moves, old @placements, moves, @placements)
    invariant if is_kept {
      every other in newcomers { @placements[other.id].apex != apex and other.id != apex }
    }

    invariant every done in newcomers[..at] {
      is_alone(done.id, @placements) and moves.any(move => move.id == done.id)
    }

    @release(member.id, edit moves)
  }

  newcomers
}

spec fn is_placed(member: Member, apex: FeatureId, placements: [Placement]) -> Bool {
  placements.get(member.id) == Placement { apex, reading: member.reading }
}

spec fn is_alone(id: Int, placements: [Placement]) -> Bool {
  0 <= id < placements.size
    and every other, placement in placements { (placement.apex == id) == (other == id) }
}

// Leaves a feature in a group of its own, and the rest of its group too if they might depend on it.
fn Groups.release(edit self, id: FeatureId, edit moves: List<Move>) {
  require id < @placements.size
  claim @features == old @features and @settings == old @settings
  claim keeps_track(old moves, old @placements, moves, @placements)
  claim (old moves).is_prefix_of(moves) and moves.any(move => move.id == id)
  claim is_alone(id, @placements)
  claim every other, placement in old @placements {
    @placements[other] == placement
      or (placement.apex == (old @placements)[id].apex and @placements[other].apex == other)
  }

  // Below the highest step it may be a parent, without which others couldn't stay.
  from = @placements[id]
  if from.apex == id or from.reading.step < @settings.isotopes {
    return @disband(from.apex, edit moves)
  }

  moves.push(Move { id, from })
  @followers[from.apex].swap_remove(id)
  @placements[id] = alone(id, @features[id])
}

// Leaves each member of a group in a group of its own.
fn Groups.disband(edit self, apex: FeatureId, edit moves: List<Move>) {
  require apex < @placements.size and @placements[apex].apex == apex
  claim @features == old @features and @settings == old @settings
  claim keeps_track(old moves, old @placements, moves, @placements)
  claim (old moves).is_prefix_of(moves)
  claim every id, placement in old @placements {
    if placement.apex == apex {
      @placements[id] == alone(id, @features[id]) and moves.any(move => move.id == id)
    } else {
      @placements[id] == placement
    }
  }

  ids = @members(apex)
  prove every id, placement in @placements {
    if placement.apex == apex { ids.has(id) }
  }

  for at, id in ids {
    invariant keeps_track(old moves, old @placements, moves, @placements)
    invariant every other, placement in old @placements {
      if ids[..at].has(other) {
        @placements[other] == alone(other, @features[other]) and moves.any(move => move.id == other)
      } else {
        @placements[other] == placement
      }
    }

    moves.push(Move { id, from: @placements[id] })
    @placements[id] = alone(id, @features[id])
  }

  @followers[apex] = Set()
}

fn alone(id: FeatureId, feature: Feature) -> Placement {
  Placement { apex: id, reading: feature.plain_reading() }
}
