// The terms that the claims on blocks.stet's helpers use.
part of blocks

// Two boats that were voted into one block are still in one, and about as far apart as was voted.
spec fn is_near(voted: [Berth], berths: [Berth]) -> Bool {
  berths.size == voted.size and every a in 0..voted.size {
    every b in 0..voted.size {
      if voted[a].block == voted[b].block {
        berths[a].block == berths[b].block
          and is_within_leeway((berths[a].gain - berths[b].gain) - (voted[a].gain - voted[b].gain))
      }
    }
  }
}

// The members are in this block, each with her gain on the first, and no other boat has moved.
spec fn are_put_in(
  before: [Berth],
  after: [Berth],
  block: Size,
  members: [Size],
  gains: [Int],
) -> Bool {
  after.size == before.size and every boat, berth in after {
    if members.has(boat) {
      any at in 0..min(members.size, gains.size) {
        members[at] == boat and berth.block == block and berth.gain == gains[at] - gains[0]
      }
    } else {
      berth == before[boat]
    }
  }
}
