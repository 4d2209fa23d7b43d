// Joins boats into blocks by majority vote.
//
// Every boat starts as a block of her own. A skipper who has ranked boats of two blocks has one
// vote on what the one gains on the other, however many boats and rankings that takes. The two
// blocks with the most votes are joined at the median, and so on while any two have a majority.
//
// Suppose that all the skippers but one agree. Then the median of three or more votes is what they
// say, and so is that of two equal votes. Those votes are taken before any other, and the boats
// that they join only move together after that. So each pair that two of those skippers ranked ends
// up in one block, exactly as they said.
part proofs/majority

import ./agreement { Accord, Pair }
import ./rankings { TickRanking }
import ./ticks { Ticks }

// If there are only two votes, they make a majority when they're this close.
const widest_agreement = 30 * ticks.per_second

// Where a boat lies: her block, and her gain within it. Only the differences between the gains in
// one block mean anything.
pub data Berth { block: Size, gain: Ticks }

// Two blocks that have a majority. `gap` is how far apart the votes are if there are just two, and
// otherwise 0.
type Link { block: Size, rival: Size, votes: Int, gap: Ticks }

fn is_stronger(a: Link, b: Link) -> Bool {
  (-a.votes, a.gap, a.block, a.rival) < (-b.votes, b.gap, b.block, b.rival)
}

type Blocks {
  rankings: List<TickRanking>,  // in order of skipper
  berths: List<Berth>,          // by boat
  // The rankings that rate each block. It's empty once the block has been joined to another.
  mentions: List<Set<Size>>,
}
  claim every berth in @berths { berth.block < @mentions.size }
  claim every at, ranking in @rankings {
    every (boat, _) in ranking.gains {
      @berths.get(boat) is some(berth) and @mentions.get(berth.block)?.has(at) == true
    }
  }

fn Blocks.new(boats: Size, rankings: [TickRanking]) -> Blocks {
  claim result.rankings == rankings and result.berths.size == boats
  claim every boat, berth in result.berths { berth.block == boat }

  var mentions = List.filled(boats, Set<Size>())
  for at, ranking in rankings {
    invariant every i in 0..at {
      every (boat, _) in rankings[i].gains { mentions.get(boat)?.has(i) == true }
    }

    for (boat, _) in ranking.gains { mentions[boat].add(at) }
  }

  Blocks { rankings, berths: List.filled_by(boats, block => Berth { block, gain: 0 }), mentions }
}

// Some of the boats in one block.
type Group = whole(block: Size) | only(boat: Size) | rest(block: Size, without: Size)

fn Group.has(self, boat: Size, block: Size) -> Bool {
  match self {
    :whole(own) => block == own
    :only(one) => boat == one
    :rest(own, without) => block == own and boat != without
  }
}

// How far above their berths a ranking rates the boats in `group`, or none if it rates none of
// them.
fn Blocks.level(self, ranking: TickRanking, group: Group) -> Ticks? {
  claim (result is none) == every (boat, _) in ranking.gains { not @is_in(group, boat) }
  claim if result is some(level) {
    (any (boat, gain) in ranking.gains { @is_in(group, boat) and gain - @gain_of(boat) <= level })
      and any (boat, gain) in ranking.gains {
        @is_in(group, boat) and gain - @gain_of(boat) >= level
      }
  }

  levels = ranking.gains.filter_map(((boat, gain)) => {
    if group.has(boat, @berths[boat].block) { gain - @berths[boat].gain } else { none }
  })

  if levels.is_empty() { none } else { median(levels) }
}

// How far a ranking would move `group` against `rivals`, or none if it doesn't rate both.
fn Blocks.move(self, ranking: TickRanking, group: Group, rivals: Group) -> Ticks? {
  claim (result is not none) == @has_say(ranking, group, rivals)
  claim every move: Move {
    if @calls_for(ranking, group, rivals, move) { result is none or result == move.gain }
  }

  (try @level(ranking, group)) - (try @level(ranking, rivals))
}

// The moves that the rankings at these positions call for, by skipper.
fn Blocks.moves(self, mentions: Set<Size>, group: Group, rivals: Group) -> Map<Size, List<Ticks>> {
  claim if mentions.is_empty() { result.is_empty() }
  claim every at in mentions {
    if @rankings.get(at) is some(ranking) and @has_say(ranking, group, rivals) {
      result.has(ranking.skipper)
    }
  }

  claim every skipper, own in result {
    every given in own {
      every move: Move {
        if @says(skipper, group, rivals, move) { given == move.gain }
      }
    }
  }

  var moves = Map<Size, List<Ticks>>()
  for at in mentions {
    invariant every skipper, own in moves {
      every given in own {
        every move: Move {
          if @says(skipper, group, rivals, move) { given == move.gain }
        }
      }
    }

    ranking = @rankings[at]
    if @move(ranking, group, rivals) is some(move) {
      moves.get_or_insert(ranking.skipper, []).push(move)
    }
  }

  moves
}

// How far `group` should move against `rivals`, according to each skipper who has ranked them
// together in one of the rankings at these positions.
fn Blocks.poll(self, mentions: Set<Size>, group: Group, rivals: Group) -> List<Ticks> {
  claim if mentions.is_empty() { result.is_empty() }

  // A skipper has only one vote.
  claim every accord: Accord {
    every move: Move {
      if @others_say(accord.dissenter, group, rivals, move) { all_but_one_are(result, move) }
    }
  }

  claim every accord: Accord {
    every move: Move {
      every first in mentions {
        every second in mentions {
          if @others_say(accord.dissenter, group, rivals, move)
              and @rankings.get(first) is some(a)
              and @rankings.get(second) is some(b)
              and a.skipper != b.skipper
              and a.skipper != accord.dissenter
              and b.skipper != accord.dissenter
              and @has_say(a, group, rivals)
              and @has_say(b, group, rivals) {
            two_are(result, move)
          }
        }
      }
    }
  }

  @moves(mentions, group, rivals).map((_, own) => median(own))
}

// The votes on what `block` gains on `rival`.
fn Blocks.votes(self, block: Size, rival: Size) -> List<Ticks> {
  claim result.is_empty() or (@is_rated(block) and @is_rated(rival))
  claim every accord: Accord {
    every a in 0..@berths.size {
      every b in 0..@berths.size {
        if @follows(accord) and @berths[a].block == block and @berths[b].block == rival {
          all_but_one_are(result, @due(accord, a, b))
        }
      }
    }
  }

  claim every accord: Accord {
    every pair: Pair {
      if @follows(accord)
          and accord.covers(@rankings, pair)
          and @block_of(pair.boat) == block
          and @block_of(pair.rival) == rival {
        two_are(result, @due(accord, pair.boat, pair.rival))
      }
    }
  }

  prove every accord: Accord {
    every a in 0..@berths.size {
      every b in 0..@berths.size {
        if @follows(accord) and @berths[a].block == block and @berths[b].block == rival {
          @others_say(accord.dissenter, :whole(block), :whole(rival), @due(accord, a, b))
        }
      }
    }
  }

  shared = @mentions[block].intersection(@mentions[rival])
  @poll(shared, :whole(block), :whole(rival))
}

// How many votes there are on `block` and each other. It's far quicker than working them out.
fn Blocks.turnouts(self, block: Size) -> List<Int> {
  claim result.size == @mentions.size
  claim every accord: Accord {
    every pair: Pair {
      if accord.covers(@rankings, pair) and @block_of(pair.boat) == block {
        result.get(@block_of(pair.rival)) is some(votes) and votes >= 2
      }
    }
  }

  var turnouts = List.filled(@mentions.size, 0), last_voters = List.filled(@mentions.size, -1)
  mentions = @mentions[block].keys().sorted()
  for done, at in mentions {
    invariant every rival in 0..turnouts.size {
      turnouts[rival] >= 0 and (last_voters[rival] == -1 or turnouts[rival] >= 1)
    }

    invariant every i in 0..done {
      @rankings.get(mentions[i]) is some(earlier) and every (boat, _) in earlier.gains {
        is_counted(turnouts, last_voters, @block_of(boat), earlier.skipper)
      }
    }

    ranking = @rankings[at]
    for (boat, _) in ranking.gains {
      rival = @berths[boat].block
      if last_voters[rival] != ranking.skipper { turnouts[rival] += 1 }
      last_voters[rival] = ranking.skipper
    }
  }

  prove every at in @mentions[block] { mentions.has(at) }
  turnouts
}

// Adds the links between `block` and those made before it.
fn Blocks.add_links(self, block: Size, max_gap: Size, edit links: Heap<Link>) {
  claim every link in (old links).items() { links.items().has(link) }
  claim if are_between_two((old links).items()) { are_between_two(links.items()) }
  claim every accord: Accord {
    every pair: Pair {
      if @follows(accord)
          and accord.covers(@rankings, pair)
          and @block_of(pair.boat) == block
          and @block_of(pair.rival) < block {
        has_link(links.items(), block, @block_of(pair.rival))
      }
    }
  }

  for rival, votes in @turnouts(block)[..block] {
    invariant every accord: Accord {
      every pair: Pair {
        if @follows(accord)
            and accord.covers(@rankings, pair)
            and @block_of(pair.boat) == block
            and @block_of(pair.rival) < rival {
          has_link(links.items(), block, @block_of(pair.rival))
        }
      }
    }

    if votes < 2 { continue }
    gap = if votes == 2 and @votes(block, rival) is [a, b] { (a - b).abs() } else { 0 }
    if gap <= max_gap { links.push(Link { block, rival, votes, gap }, is_stronger) }
  }
}

// Replaces two blocks with a new one, and returns it.
fn Blocks.join(edit self, block: Size, rival: Size, gain: Ticks) -> Size {
  claim result == old @mentions.size and @rankings == old @rankings
  claim @berths.size == old @berths.size
  claim if block != rival and (old self).is_rated(block) and (old self).is_rated(rival) {
    @rated_blocks() < (old self).rated_blocks()
  }

  claim every boat, was in old @berths {
    @berths[boat].block
        == (if was.block == block or was.block == rival { result } else { was.block })
      and @berths[boat].gain == was.gain + if was.block == block { gain } else { 0 }
  }

  joined = @mentions.size
  for edit berth in @berths {
    if berth.block == block { berth.gain += gain }
    if berth.block == block or berth.block == rival { berth.block = joined }
  }

  both = replace(edit @mentions[block], Set()).union(replace(edit @mentions[rival], Set()))
  @mentions.push(both)
  joined
}

fn is_majority(votes: [Ticks], max_gap: Size) -> Bool {
  claim every move: Move {
    if two_are(votes, move) { result }
  }

  claim every move: Move {
    if result and max_gap == 0 and all_but_one_are(votes, move) {
      2 * votes.count(vote => vote == move.gain) > votes.size
    }
  }

  votes.size >= 3 or (votes is [a, b] and (a - b).abs() <= max_gap)
}

fn Blocks.join_all(edit self, max_gap: Size) {
  claim @rankings == old @rankings and keeps_blocks(old @berths, @berths)
  claim every accord: Accord {
    if max_gap == 0 and (old self).follows(accord) { @follows(accord) and @has_joined(accord) }
  }

  var links = Heap<Link>()
  for block in 0..@mentions.size {
    invariant every accord: Accord {
      if @follows(accord) { @are_queued(accord, links.items(), block) }
    }

    @add_links(block, max_gap, edit links)
  }

  while links.pop(is_stronger) is some(link) {
    // Only a join adds links, and it leaves one block fewer.
    decreases (@rated_blocks(), links.items().size)
    invariant are_between_two(links.items())
    invariant every accord: Accord {
      if max_gap == 0 and (old self).follows(accord) {
        @follows(accord) and @are_queued(accord, links.items(), @mentions.size)
      }
    }

    @settle(link, max_gap, edit links)
  }

  prove every accord: Accord {
    if @are_queued(accord, links.items(), @mentions.size) { @has_joined(accord) }
  } by {
    nothing_left_to_join(self, accord, links.items())
  }
}

// Joins the link's blocks, if they have a majority.
fn Blocks.settle(edit self, link: Link, max_gap: Size, edit links: Heap<Link>) {
  claim @rankings == old @rankings and keeps_blocks(old @berths, @berths)
  claim if are_between_two((old links).items()) { are_between_two(links.items()) }
  claim if link.block != link.rival {
    @rated_blocks() < (old self).rated_blocks()
      or (@mentions == old @mentions and links.items().size == (old links).items().size)
  }

  claim every accord: Accord {
    if max_gap == 0 and (old self).follows(accord) { @follows(accord) }
  }

  claim every accord: Accord {
    if max_gap == 0
        and (old self).follows(accord)
        and (old self).are_queued(accord, (old links).items() + [link], old @mentions.size) {
      @are_queued(accord, links.items(), @mentions.size)
    }
  }

  // There are no votes if either block has been joined to another since.
  votes = @votes(link.block, link.rival)
  if not is_majority(votes, max_gap) { return }
  joined = @join(link.block, link.rival, median(votes))
  @add_links(joined, max_gap, edit links)
}

// Votes again on where a boat stands in her block. She may have joined it when it was small, on the
// word of only a few of the skippers who rate her.
fn Blocks.recount(edit self, boat: Size, mentions: Set<Size>) {
  claim @rankings == old @rankings and @berths.size == old @berths.size
  claim every other, was in old @berths { other == boat or @berths[other] == was }
  claim every accord: Accord {
    if (old self).follows(accord) { @berths == old @berths }
  }

  block = @berths[boat].block
  votes = @poll(mentions, :only(boat), :rest(block, boat))
  prove every accord: Accord {
    if @follows(accord) {
      @others_say(accord.dissenter, :only(boat), :rest(block, boat), Move { gain: 0 })
    }
  }

  proof one_is_outvoted(votes)
  if votes.size >= 3 { @berths[boat].gain += median(votes) }
}

// Returns each boat's berth. The rankings are in order of skipper.
pub fn berths(boats: Size, rankings: [TickRanking]) -> List<Berth> {
  claim result.size == boats

  // If all the skippers but one agree, a pair that two of them rank together is in one block, and
  // exactly as far apart as they say.
  claim every accord: Accord {
    every pair: Pair {
      if accord.is_shared_by(rankings) and accord.covers(rankings, pair) {
        result.get(pair.boat) is some(a)
          and result.get(pair.rival) is some(b)
          and a.block == b.block
          and accord.excess(pair.boat, a.gain) == accord.excess(pair.rival, b.gain)
      }
    }
  }

  var blocks = Blocks(boats, rankings)
  boat_mentions = copy blocks.mentions
  blocks.join_all(max_gap: 0)
  for boat, mentions in boat_mentions {
    invariant every accord: Accord {
      if accord.is_shared_by(rankings) { blocks.follows(accord) and blocks.has_joined(accord) }
    }

    blocks.recount(boat, mentions)
  }

  // One skipper can sway a join on two unequal votes. So those come last, and after them only the
  // boats that were still alone are recounted.
  spec settled = blocks.berths
  loners = alone_in(blocks.berths)
  blocks.join_all(max_gap: widest_agreement)
  for boat in loners {
    invariant keeps_blocks(settled, blocks.berths)

    blocks.recount(boat, boat_mentions[boat])
  }

  blocks.berths
}

// Returns the boats that have a block to themselves.
fn alone_in(all: [Berth]) -> List<Size> {
  claim every boat in result {
    boat < all.size
      and every other, berth in all { other == boat or berth.block != all[boat].block }
  }

  boats: List<Size> = List.filled_by(all.size, boat => boat)
  boats.filter(boat => boats.all(other => other == boat or all[other].block != all[boat].block))
}

// A half rounds toward 0, so it doesn't matter which way round the gains are put.
pub fn median(take gains: List<Int>) -> Int {
  require not gains.is_empty()

  // No more than half of the gains are on either side of it.
  claim 2 * (old gains).count(gain => gain < result) <= (old gains).size
  claim 2 * (old gains).count(gain => gain > result) <= (old gains).size
  claim (any gain in old gains { gain <= result }) and (any gain in old gains { gain >= result })

  // So a majority has its way, whatever the rest say.
  claim every agreed: Int {
    if 2 * (old gains).count(gain => gain == agreed) > (old gains).size { result == agreed }
  }

  gains.sort()
  spec (low, high) = ((gains.size - 1) / 2, gains.size / 2)
  middle = (gains[(gains.size - 1) / 2] + gains[gains.size / 2]) / 2
  prove gains[low] <= middle <= gains[high]
  prove gains[high..].count(gain => gain < middle) == 0
  prove gains[..low + 1].count(gain => gain > middle) == 0
  prove gains.count(gain => gain < middle) <= high
  prove gains.count(gain => gain > middle) <= high
  middle
}
