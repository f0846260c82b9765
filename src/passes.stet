// Says what it means for each road to have a pass of its own. The claims in `survey`, `rehearsal`
// and `game` use these to prove it, a flick at a time.
import ./game { Bone }
import ./geometry { Point }
import ./skid { Leg, Skid }

spec fn share_a_pass(a: Leg, b: Leg) -> Bool {
  a.ending is :over_ruck(_) and b.ending is :over_ruck(_) and a.to == b.to
}

// No two passes are at one spot, unless one of them was opened on a tangled turn.
pub spec fn have_own_passes(bones: [Bone], tangled_turns: [Int]) -> Bool {
  every i in 0..bones.size, j in 0..bones.size {
    every m, a in bones[i].legs {
      every n, b in bones[j].legs {
        if share_a_pass(a, b) {
          (i == j and m == n) or tangled_turns.has(a.turn) or tangled_turns.has(b.turn)
        }
      }
    }
  }
}

pub spec fn is_new_pass(leg: Leg, bones: [Bone]) -> Bool {
  every bone in bones {
    every other in bone.legs { not share_a_pass(leg, other) }
  }
}

pub spec fn open_new_passes(skids: [Skid], bones: [Bone]) -> Bool {
  every i in 0..skids.size {
    is_new_pass(skids[i].leg, bones)
      and every j in 0..i { not share_a_pass(skids[i].leg, skids[j].leg) }
  }
}

// If the leg ends at a pass, that's one of the `spots`.
pub spec fn is_listed(leg: Leg, spots: [Point]) -> Bool {
  if leg.ending is :over_ruck(_) {
    any spot in spots { identical(spot, leg.to) }
  }
}

pub spec fn are_all_listed(bones: [Bone], spots: [Point]) -> Bool {
  every bone in bones {
    every leg in bone.legs { is_listed(leg, spots) }
  }
}

// Each pass that the skids open is at none of the `spots`, and at none of their other passes.
pub spec fn avoid_passes(skids: [Skid], spots: [Point]) -> Bool {
  every i in 0..skids.size {
    (if skids[i].leg.ending is :over_ruck(_) {
      every spot in spots { spot != skids[i].leg.to }
    }) and every j in 0..i { not share_a_pass(skids[i].leg, skids[j].leg) }
  }
}
