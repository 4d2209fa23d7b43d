// The terms and lemmas that the claims on majority.stet's helpers use.
part of majority

spec fn Blocks.is_in(self, group: Group, boat: Size) -> Bool {
  @berths.get(boat) is some(berth) and group.has(boat, berth.block)
}

spec fn Blocks.gain_of(self, boat: Int) -> Int { @berths.get(boat)?.gain else 0 }

// A record, so that `every` covers moves of any size.
spec data Move { gain: Int }

// Whichever boats of the two groups are compared, the ranking would move the first by this much.
spec fn Blocks.calls_for(
  self,
  ranking: TickRanking,
  group: Group,
  rivals: Group,
  move: Move,
) -> Bool {
  every a in ranking.gains {
    every b in ranking.gains {
      if @is_in(group, a.0) and @is_in(rivals, b.0) {
        (a.1 - @gain_of(a.0)) - (b.1 - @gain_of(b.0)) == move.gain
      }
    }
  }
}

spec fn Blocks.has_say(self, ranking: TickRanking, group: Group, rivals: Group) -> Bool {
  (any a in ranking.gains { @is_in(group, a.0) })
    and (any b in ranking.gains { @is_in(rivals, b.0) })
}

spec fn Blocks.says(self, skipper: Int, group: Group, rivals: Group, move: Move) -> Bool {
  every ranking in @rankings {
    ranking.skipper != skipper or @calls_for(ranking, group, rivals, move)
  }
}

spec fn all_but_one_are(votes: [Int], move: Move) -> Bool {
  every j in 0..votes.size {
    every i in 0..j { votes[i] == move.gain or votes[j] == move.gain }
  }
}

spec fn two_are(votes: [Int], move: Move) -> Bool {
  any j in 0..votes.size {
    any i in 0..j { votes[i] == move.gain and votes[j] == move.gain }
  }
}

spec fn Blocks.others_say(self, dissenter: Int, group: Group, rivals: Group, move: Move) -> Bool {
  every ranking in @rankings {
    ranking.skipper == dissenter or @calls_for(ranking, group, rivals, move)
  }
}

// How far a boat's berth is above her agreed gain.
spec fn excess(berths: [Berth], accord: Accord, boat: Int) -> Int {
  accord.excess(boat, berths.get(boat)?.gain else 0)
}

// Every skipper but one shares the accord, and so do the berths within each block.
spec fn Blocks.follows(self, accord: Accord) -> Bool {
  accord.is_shared_by(@rankings) and every a in 0..@berths.size {
    every b in 0..@berths.size {
      if @berths[a].block == @berths[b].block {
        excess(@berths, accord, a) == excess(@berths, accord, b)
      }
    }
  }
}

// The move that would give a boat her agreed gain on a rival.
spec fn Blocks.due(self, accord: Accord, boat: Int, rival: Int) -> Move {
  Move { gain: excess(@berths, accord, rival) - excess(@berths, accord, boat) }
}

spec fn Blocks.block_of(self, boat: Int) -> Int { @berths.get(boat)?.block else -1 }

// The block has two votes so far, or just this skipper's.
spec fn is_counted(turnouts: [Int], last_voters: [Int], block: Int, skipper: Int) -> Bool {
  turnouts.get(block) is some(votes)
    and (votes >= 2 or (votes == 1 and last_voters.get(block) == skipper))
}

spec fn has_link(links: [Link], block: Int, rival: Int) -> Bool {
  any link in links { link.block == block and link.rival == rival }
}

spec fn are_between_two(links: [Link]) -> Bool {
  every link in links { link.block != link.rival }
}

spec fn Blocks.is_rated(self, block: Size) -> Bool { @mentions.get(block)?.is_empty() == false }

spec fn Blocks.rated_blocks(self) -> Int { @mentions.count(own => not own.is_empty()) }

proof fn one_is_outvoted(votes: [Int]) {
  claim every move: Move {
    if all_but_one_are(votes, move) { votes.count(vote => vote == move.gain) >= votes.size - 1 }
  }

  if votes.size > 0 { one_is_outvoted(votes[..votes.size - 1]) }
}

// Two boats that shared a block still do, and are as far apart as they were.
spec fn keeps_blocks(before: [Berth], after: [Berth]) -> Bool {
  after.size == before.size and every a in 0..before.size {
    every b in 0..before.size {
      if before[a].block == before[b].block {
        after[a].block == after[b].block
          and after[a].gain - after[b].gain == before[a].gain - before[b].gain
      }
    }
  }
}

// Any two blocks before `end` that two skippers of the accord rank together are waiting in `links`.
spec fn Blocks.are_queued(self, accord: Accord, links: [Link], end: Int) -> Bool {
  every pair: Pair {
    if accord.covers(@rankings, pair) and @block_of(pair.rival) < @block_of(pair.boat) < end {
      has_link(links, @block_of(pair.boat), @block_of(pair.rival))
    }
  }
}

spec fn Blocks.has_joined(self, accord: Accord) -> Bool {
  every pair: Pair {
    if accord.covers(@rankings, pair) { @block_of(pair.boat) == @block_of(pair.rival) }
  }
}

proof fn nothing_left_to_join(blocks: Blocks, accord: Accord, links: [Link]) {
  require links.size == 0, blocks.are_queued(accord, links, blocks.mentions.size)
  claim blocks.has_joined(accord)

  prove every pair: Pair {
    if accord.covers(blocks.rankings, pair) {
      blocks.block_of(pair.boat) == blocks.block_of(pair.rival)
    }
  } by {
    turned = Pair { ..pair, boat: pair.rival, rival: pair.boat }
    prove accord.covers(blocks.rankings, turned)
    prove 0 <= blocks.block_of(pair.boat) < blocks.mentions.size
    prove 0 <= blocks.block_of(pair.rival) < blocks.mentions.size
    prove not blocks.block_of(turned.rival) < blocks.block_of(turned.boat)
  }
}
