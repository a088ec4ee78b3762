// The group that an apex would have if it were read one way. It's worked out in full before any
// feature is moved, so that the readings can be compared.
must only panic explicitly

import ./adducts { Adduct }
import ./features { Feature, Intensity, Reading, Settings }
import ./groups { FeatureId, Member }
import ./masses { Mass, Step }

// `members` includes the apex.
pub data Draft { apex: Member, members: List<Member>, merit: Merit }

pub data Merit {
  pair_count: Size,     // how many different pairs of adduct and step the members have
  has_statement: Bool,  // whether any of them states its own
}

// A statement only breaks a tie.
pub fn Merit.beats(self, rival: Merit) -> Bool {
  if @pair_count != rival.pair_count { return @pair_count > rival.pair_count }
  @has_statement and not rival.has_statement
}

// The highest intensity among the members with an adduct and a step. If any of them can be a heavy
// peak's parent, the one with that intensity can.
data Peak { adduct: Adduct, step: u8, intensity: Intensity }

// True if each member fits the apex, is read in just one way, and has any parent that it needs.
pub spec fn is_sound(apex: Member, members: [Member], all: [Feature], settings: Settings) -> Bool {
  is_sound_but_for_apex(apex, members, all, settings)
    and has_parent(apex, members, all, apex.reading.mass)
}

// The apex is a member from the start, before any parent that it needs.
spec fn is_sound_but_for_apex(
  apex: Member,
  members: [Member],
  all: [Feature],
  settings: Settings,
) -> Bool {
  apex.id < all.size and members.has(apex) and every member in members {
    member.id < all.size
      and member.reading.is_true_of(all[member.id])
      and member.reading.is_as_stated(all[member.id])
      and member.reading.step <= settings.isotopes
      and groups.is_near(all[member.id], all[apex.id], settings)
      and masses.are_within(member.reading.mass, apex.reading.mass, settings.ppm)
      and (member == apex or has_parent(member, members, all, apex.reading.mass))
      and every other in members { other.id != member.id or other == member }
  }
}

spec fn are_of_members(peaks: [Peak], members: [Member], all: [Feature]) -> Bool {
  peaks.size > 0 and every peak in peaks {
    any member in members {
      member.id < all.size and peak == peak_of(all[member.id], member.reading)
    }
  }
}

// True if no candidate is a member until it's marked, unless it's the apex.
spec fn are_marked(
  apex: Member,
  members: [Member],
  candidates: [FeatureId],
  has_joined: [Bool],
) -> Bool {
  has_joined.size == candidates.size and every at, id in candidates {
    has_joined[at] or id == apex.id or every member in members { member.id != id }
  }
}

spec fn has_parent(member: Member, members: [Member], all: [Feature], mass: Int) -> Bool {
  member.id < all.size
    and (not member.reading.needs_parent(all[member.id]) or any parent in members {
      parent.id < all.size
        and groups.is_parent(all[parent.id], parent.reading, all[member.id], member.reading, mass)
    })
}

// Gives an apex each of the candidates that fits it, at the lowest step that it can. They may
// repeat, and come in any order. It's none if that leaves the apex without a parent that it needs.
pub fn gather(
  apex: Member,
  take candidates: List<FeatureId>,
  all: [Feature],
  settings: Settings,
) -> Draft? {
  proved require apex.id < all.size and apex.reading.is_true_of(all[apex.id])
  proved require apex.reading.is_as_stated(all[apex.id])
  proved require apex.reading.step <= settings.isotopes and every id in candidates { id < all.size }
  claim if result is some(draft) {
    draft.apex == apex and is_sound(apex, draft.members, all, settings)
  } else {
    apex.reading.needs_parent(all[apex.id])
  }

  candidates.sort()
  candidates.dedup()
  var has_joined = List.filled(candidates.size, false)

  leader = all[apex.id]
  mass = apex.reading.mass
  var members: List<Member> = [apex], peaks: List<Peak> = [peak_of(leader, apex.reading)]
  var has_statement = leader.stated is not none
  members.reserve(candidates.size)
  for step in 0..settings.isotopes + 1 {
    invariant is_sound_but_for_apex(apex, members, all, settings)
    invariant are_of_members(peaks, members, all)
    invariant are_marked(apex, members, candidates, has_joined)

    for at, id in candidates {
      feature = all[id]
      if has_joined[at] or not leader.is_stronger_than(feature) { continue }
      if not feature.elutes_with(leader, settings.window) { continue }
      reading = feature.explain(mass, settings.ppm, step, adduct => {
        is_supported(feature, adduct, step, peaks, mass)
      }) else continue

      has_joined[at] = true
      if feature.stated is not none { has_statement = true }
      members.push(Member { id, reading })
      raise(edit peaks, peak_of(feature, reading))
    }
  }

  if not is_supported(leader, apex.reading.adduct, apex.reading.step, peaks, mass) { return none }
  Draft { apex, members, merit: Merit { pair_count: peaks.size, has_statement } }
}

fn peak_of(feature: Feature, reading: Reading) -> Peak {
  Peak { adduct: reading.adduct, step: reading.step, intensity: feature.intensity }
}

// True if a feature that's read as this adduct and step needs no parent, or has one among `peaks`.
fn is_supported(feature: Feature, adduct: Adduct, step: Step, peaks: [Peak], mass: Mass) -> Bool {
  step == 0 or feature.stated is not none or peaks.any(parent => {
    parent.adduct == adduct
      and Int(parent.step) + 1 == step
      and features.is_weak_enough(feature.intensity, parent.intensity, mass)
  })
}

fn raise(edit peaks: List<Peak>, peak: Peak) {
  claim peaks.size > 0 and every other in peaks { other == peak or (old peaks).has(other) }

  at = peaks.find_where(other => other.adduct == peak.adduct and other.step == peak.step)
    else return peaks.push(peak)
  if peak.intensity > peaks[at].intensity { peaks[at] = peak }
}
