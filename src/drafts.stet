// The group that an apex would have if it were read one way. It's worked out in full before any
// feature is moved, so that the readings can be compared.
must only panic explicitly

import ./adducts { Adduct }
import ./features { Feature, Reading, Tolerances }
import ./groups { FeatureId }
import ./masses

pub data Member { id: FeatureId, reading: Reading }

// `members` includes the apex. `variety` is how many different adducts they have.
pub data Draft { apex: Member, members: List<Member>, variety: Size }

// True if each member is read rightly and in just one way, and fits the apex.
pub spec fn is_sound(apex: Member, members: [Member], all: [Feature], limits: Tolerances) -> Bool {
  apex.id < all.size and members.has(apex) and every member in members {
    member.id < all.size
      and member.reading.is_true_of(all[member.id])
      and groups.is_near(all[member.id], all[apex.id], limits)
      and masses.are_within(member.reading.mass, apex.reading.mass, limits.ppm)
      and every other in members { other.id != member.id or other == member }
  }
}

// Gives an apex each of the candidates that fits it. They may repeat, and come in any order.
pub fn gather(
  apex: Member,
  take candidates: List<FeatureId>,
  all: [Feature],
  limits: Tolerances,
) -> Draft {
  proved require apex.id < all.size and apex.reading.is_true_of(all[apex.id])
  proved require every id in candidates { id < all.size }
  claim result.apex == apex and is_sound(apex, result.members, all, limits)

  leader = all[apex.id]
  candidates.sort()
  candidates.dedup()

  var members: List<Member> = [apex], adducts: List<Adduct> = [apex.reading.adduct]
  members.reserve(candidates.size)
  for id in candidates {
    feature = all[id]
    if not leader.is_stronger_than(feature) or not feature.elutes_with(leader, limits.window) {
      continue
    }

    reading = feature.explain(apex.reading.mass, limits.ppm, 0, _ => true) else continue
    members.push(Member { id, reading })
    adducts.push_unique(reading.adduct)
  }

  Draft { apex, members, variety: adducts.size }
}
