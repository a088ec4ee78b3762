// Chooses the groups, and mends them as each feature arrives.
//
// The groups are always those that this would give for all the features so far:
// 1. The strongest feature that has no group yet becomes an apex.
// 2. It's read as whichever adduct and step bring the most different pairs of them into its group,
//    and give it any parent that it needs. A tie goes first to a group with a stated adduct.
// 3. Every feature that has no group yet, and fits this one, joins it, step by step. A heavy peak
//    only fits if it has a parent there. Then go back to 1.
//
// A feature that states its adduct and step is only read that way, and needs no parent.
//
// An apex's choice depends only on the features near it that no stronger apex has taken. So an
// arrival only unsettles the apexes near it, and each feature that they move only unsettles weaker
// ones. Settling them from the strongest down visits each at most once. Every other way
// of saving time is in `shortcuts`.
import sorted { SortedMap }
import ./drafts { Draft }
import ./features { Feature, Reading, Settings }
import ./groups { FeatureId, Groups, Member, Move, Placement }
import ./shortcuts { Finder }

pub type Grouper { pub readonly groups: Groups, finder: Finder }
  // The finder only has the ids of features that have arrived.
  claim @finder.has_only_ids_below(@groups.features.size)

// Features that may have to choose again, with the strongest first.
type Queue = SortedMap<(Int, Text, FeatureId), ()>

// True if each key is that of a feature which has arrived.
spec fn is_sound(queue: Queue, all: [Feature]) -> Bool {
  queue.is_valid() and every entry in queue.entries() {
    all.get(entry.key.2) is some(feature)
      and entry.key.0 == -feature.intensity
      and entry.key.1 == feature.name
  }
}

// True if the feature `id` comes after `other` in a queue.
spec fn is_after(all: [Feature], id: Int, other: Int) -> Bool {
  all.get(id) is some(a)
    and all.get(other) is some(b)
    and (a.intensity < b.intensity
      or (a.intensity == b.intensity and (b.name < a.name or (a.name == b.name and other < id))))
}

spec fn is_all_after(queue: Queue, all: [Feature], id: Int) -> Bool {
  every entry in queue.entries() { is_after(all, entry.key.2, id) }
}

pub fn Grouper.new(settings: Settings) -> Grouper {
  Grouper { groups: Groups(settings), finder: Finder(settings) }
}

pub fn Grouper.reserve(edit self, more: Size) { @groups.reserve(more) }

// Adds a feature, whose name has to be new. Returns a move for each earlier feature that now has
// another group or reading, in the order of their ids.
pub fn Grouper.add(edit self, feature: Feature) -> List<Move> {
  require not feature.states_step_above(@groups.settings.isotopes)
  claim @groups.features == old @groups.features + [feature]
  claim @groups.settings == old @groups.settings

  // **Every move is reported,** and nothing else is.
  claim every id, before in old @groups.placements {
    @groups.placements[id] == before or result.any(move => move.id == id)
  }

  claim every move in result {
    move.id < (old @groups.placements).size
      and move.from == (old @groups.placements)[move.id]
      and move.from != @groups.placements[move.id]
  }

  claim every j in 0..result.size {
    every i in 0..j { result[i].id < result[j].id }
  }

  new_id = @groups.add(feature)
  @finder.add(new_id, feature)
  moves = net_moves(@regroup(new_id), @groups.placements)
  @finder.update_apexes(@groups, new_id, moves)
  moves
}

// Settles every apex that an arrival affects. Returns where each earlier feature that it touched
// had been.
fn Grouper.regroup(edit self, new_id: FeatureId) -> Map<FeatureId, Placement> {
  proved require new_id == @groups.features.size - 1
  spec before = old @groups.placements
  claim @groups.features == old @groups.features and @groups.settings == old @groups.settings
  claim every id, from in result { id < new_id and from == before[id] }
  claim every id in 0..new_id { result.has(id) or @groups.placements[id] == before[id] }

  var unsettled: Queue = SortedMap.new(), origins = Map<FeatureId, Placement>()
  for id in [new_id] + @finder.apexes_near(@groups, new_id) {
    invariant is_sound(unsettled, @groups.features)

    @enqueue(edit unsettled, id)
  }

  // This ends, because only features that come after the one being settled are ever queued.
  spec all = @groups.features
  spec var waiting = range_list(0, all.size)
  spec var last: Int? = none
  while unsettled.pop_first() is some(strongest) {
    decreases waiting.size
    invariant if last is some(settled) { is_all_after(unsettled, all, settled) }
    invariant every id in 0..all.size {
      waiting.has(id) or (last is some(settled) and not is_after(all, id, settled))
    }

    invariant is_sound(unsettled, @groups.features)
    invariant @groups.features == old @groups.features
    invariant @groups.settings == old @groups.settings
    invariant every id, from in origins { id < new_id and from == before[id] }
    invariant every id in 0..new_id { origins.has(id) or @groups.placements[id] == before[id] }

    apex = strongest.key.2
    prove waiting.has(apex)
    prove is_all_after(unsettled, all, apex)
    spec waiting = waiting.filter(id => id != apex)
    spec last = some(apex)
    if not @groups.is_apex(apex) { continue }  // A stronger one has taken it meanwhile.
    spec unmoved = @groups.placements
    moves = @settle(apex)
    for at, move in moves {
      invariant is_sound(unsettled, @groups.features)
      invariant every id, from in origins { id < new_id and from == before[id] }
      invariant every id in 0..new_id { origins.has(id) or unmoved[id] == before[id] }
      invariant is_all_after(unsettled, all, apex)
      invariant every done in moves[..at] { done.id == new_id or origins.has(done.id) }

      if move.id != new_id and not origins.has(move.id) { origins[move.id] = move.from }
      @enqueue_affected(edit unsettled, move.id, apex)
    }
  }

  origins
}

// Leaves out the features that ended up where they began, and orders the rest by id.
fn net_moves(origins: Map<FeatureId, Placement>, placements: [Placement]) -> List<Move> {
  proved require every id, _ in origins { id < placements.size }
  claim every id, from in origins { from == placements[id] or result.any(move => move.id == id) }
  claim every move in result {
    origins.get(move.id) == move.from and move.from != placements[move.id]
  }

  claim every j in 0..result.size {
    every i in 0..j { result[i].id < result[j].id }
  }

  var moves = origins.map((id, from) => Move { id, from })
  prove every id, _ in origins { moves.any(move => move.id == id) }
  moves.retain(move => move.from != placements[move.id])
  prove every id, from in origins { from == placements[id] or moves.any(move => move.id == id) }
  moves.sort_by(move => move.id)
  moves
}

// Gives an apex its best reading, and all the features that fit it and are free to join.
fn Grouper.settle(edit self, apex: FeatureId) -> List<Move> {
  require apex < @groups.features.size and @groups.is_apex(apex)
  claim @groups.features == old @groups.features and @groups.settings == old @groups.settings
  claim groups.accounts_for(result, old @groups.placements, @groups.placements)

  var moves = List<Move>()
  @groups.adopt(@best_draft(apex), edit moves)
  moves
}

// Of drafts with equal merit, the one at the higher step wins, and then the earlier row of the
// table.
fn Grouper.best_draft(self, apex: FeatureId) -> Draft {
  require apex < @groups.features.size
  claim result.apex.id == apex
  claim drafts.is_sound(result.apex, result.members, @groups.features, @groups.settings)

  spec lowest_step = @groups.features[apex].lowest_step()
  var best: Draft? = none
  for step in reverse 0..@groups.settings.isotopes + 1 {
    invariant step > lowest_step or best is not none
    invariant if best is some(draft) {
      draft.apex.id == apex
        and drafts.is_sound(draft.apex, draft.members, @groups.features, @groups.settings)
    }

    for at, reading in @groups.features[apex].readings(step) {
      invariant step > lowest_step or (step == lowest_step and at == 0) or best is not none

      candidates = @free_features(apex, reading)
      if best is some(rival)
          and not shortcuts.could_beat(candidates, rival.merit, @groups.features) {
        continue
      }

      leader = Member { id: apex, reading }
      draft = drafts.gather(leader, candidates, @groups.features, @groups.settings) else continue
      if best is some(rival) and not draft.merit.beats(rival.merit) { continue }
      best = draft
    }
  }

  best else panic("a feature needs no parent at its lowest step")
}

// Returns the features that might fit a reading of an apex, apart from those of stronger apexes.
fn Grouper.free_features(self, apex: FeatureId, reading: Reading) -> List<FeatureId> {
  require apex < @groups.features.size
  claim every id in result { id < @groups.features.size }

  @finder.candidates(
    @groups,
    apex,
    reading.mass,
    id => not @is_stronger(@groups.placements[id].apex, apex),
  )
}

// Queues whichever features could choose differently, now that `mover` has moved the feature `id`.
fn Grouper.enqueue_affected(self, edit unsettled: Queue, id: FeatureId, mover: FeatureId) {
  require id < @groups.features.size and mover < @groups.features.size
  claim if is_sound(old unsettled, @groups.features)
      and is_all_after(old unsettled, @groups.features, mover) {
    is_all_after(unsettled, @groups.features, mover)
  }

  claim if is_sound(old unsettled, @groups.features) { is_sound(unsettled, @groups.features) }

  for other in [id] + @finder.apexes_near(@groups, id) {
    invariant if is_sound(old unsettled, @groups.features)
        and is_all_after(old unsettled, @groups.features, mover) {
      is_all_after(unsettled, @groups.features, mover)
    }

    invariant if is_sound(old unsettled, @groups.features) { is_sound(unsettled, @groups.features) }

    if @groups.is_apex(other) and @is_stronger(mover, other) { @enqueue(edit unsettled, other) }
  }
}

fn Grouper.enqueue(self, edit unsettled: Queue, id: FeatureId) {
  require id < @groups.features.size
  claim if is_sound(old unsettled, @groups.features) { is_sound(unsettled, @groups.features) }

  feature = @groups.features[id]
  _ = unsettled.put((-feature.intensity, feature.name, id), ())
}

fn Grouper.is_stronger(self, id: FeatureId, other: FeatureId) -> Bool {
  require id < @groups.features.size and other < @groups.features.size

  id != other and @groups.features[id].is_stronger_than(@groups.features[other])
}
