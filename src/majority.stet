// Joins boats into blocks by majority vote.
//
// Every boat starts as a block of her own. A skipper who has ranked boats of two blocks has one
// vote on what the one gains on the other, however many boats and rankings that takes. The two
// blocks with the most votes are joined at the median, and so on while any two have a majority.
//
// Suppose that all the skippers but one agree. Then the median of three or more votes is what they
// say, and so is that of two equal votes. Those votes are taken before any other, and the boats
// that they join only move together after that. So each pair that two of those skippers ranked ends
// up in one block, exactly as they said.
import ./rankings { Ranking, whole_seconds }

// If there are only two votes, they make a majority when they're this close, in seconds an hour.
const widest_agreement = 30

// Only the differences between the gains in one block mean anything.
pub data Place { block: Size, gain: Int }

// One of a skipper's rankings, as (boat, gain). It's in whole seconds so that equal votes are
// equal.
type Opinion { skipper: Size, gains: List<(Size, Int)> }

// Two blocks that have a majority. `gap` is how far apart the votes are if there are just two, and
// otherwise 0.
type Link { block: Size, rival: Size, votes: Int, gap: Int }

fn is_stronger(a: Link, b: Link) -> Bool {
  (-a.votes, a.gap, a.block, a.rival) < (-b.votes, b.gap, b.block, b.rival)
}

type Blocks {
  opinions: List<Opinion>,  // in order of skipper
  places: List<Place>,      // by boat
  // The opinions that rate each block. It's empty once the block has been joined to another.
  mentions: List<Set<Size>>,
}

fn Blocks.new(boats: Size, ballots: [List<Ranking>]) -> Blocks {
  var opinions = List<Opinion>(), mentions = List.filled(boats, Set<Size>())
  for skipper, ballot in ballots {
    for ranking in ballot {
      gains = ranking.ratings.map(rating => (rating.boat, whole_seconds(rating.gain)))
      for (boat, _) in gains { mentions[boat].add(opinions.size) }
      opinions.push(Opinion { skipper, gains })
    }
  }

  Blocks { opinions, places: List.filled_by(boats, block => Place { block, gain: 0 }), mentions }
}

// How far above their places an opinion rates the boats in `group`, or none if it rates none of
// them.
fn Blocks.level(self, opinion: Opinion, group: fn(Size) -> Bool) -> Int? {
  levels = opinion.gains.filter_map(((boat, gain)) => {
    if group(boat) { gain - @places[boat].gain } else { none }
  })

  if levels.is_empty() { none } else { median(levels) }
}

// How far `group` should move against `rivals`, according to each skipper who has ranked them
// together in one of these opinions.
fn Blocks.poll(
  self,
  opinions: Set<Size>,
  group: fn(Size) -> Bool,
  rivals: fn(Size) -> Bool,
) -> List<Int> {
  var moves = Map<Size, List<Int>>()  // by skipper
  for at in opinions {
    opinion = @opinions[at]
    if @level(opinion, group) is some(level) and @level(opinion, rivals) is some(rival_level) {
      moves.get_or_insert(opinion.skipper, []).push(level - rival_level)
    }
  }

  moves.map((_, own) => median(own))
}

// The votes on what `block` gains on `rival`.
fn Blocks.votes(self, block: Size, rival: Size) -> List<Int> {
  shared = @mentions[block].intersection(@mentions[rival])
  @poll(shared, boat => @places[boat].block == block, boat => @places[boat].block == rival)
}

// How many votes there are on `block` and each other. It's far quicker than working them out.
fn Blocks.turnouts(self, block: Size) -> List<Int> {
  var turnouts = List.filled(@mentions.size, 0), last_voters = List.filled(@mentions.size, -1)
  for at in @mentions[block].keys().sorted() {
    opinion = @opinions[at]
    for (boat, _) in opinion.gains {
      rival = @places[boat].block
      if last_voters[rival] != opinion.skipper { turnouts[rival] += 1 }
      last_voters[rival] = opinion.skipper
    }
  }

  turnouts
}

// Adds the links between `block` and those made before it.
fn Blocks.add_links(self, block: Size, max_gap: Int, edit links: Heap<Link>) {
  for rival, votes in @turnouts(block)[..block] {
    if votes < 2 { continue }
    gap = if votes == 2 and @votes(block, rival) is [a, b] { (a - b).abs() } else { 0 }
    if gap <= max_gap { links.push(Link { block, rival, votes, gap }, is_stronger) }
  }
}

// Replaces two blocks with a new one, and returns it.
fn Blocks.join(edit self, block: Size, rival: Size) -> Size {
  (joined, gain) = (@mentions.size, median(@votes(block, rival)))
  for edit place in @places {
    if place.block == block { place.gain += gain }
    if place.block == block or place.block == rival { place.block = joined }
  }

  both = replace(edit @mentions[block], Set()).union(replace(edit @mentions[rival], Set()))
  @mentions.push(both)
  joined
}

fn Blocks.join_all(edit self, max_gap: Int) {
  var links = Heap<Link>()
  for block in 0..@mentions.size { @add_links(block, max_gap, edit links) }
  while links.pop(is_stronger) is some(link) {
    if @mentions[link.block].is_empty() or @mentions[link.rival].is_empty() { continue }
    joined = @join(link.block, link.rival)
    @add_links(joined, max_gap, edit links)
  }
}

// Votes again on where a boat stands in her block. She may have joined it when it was small, on the
// word of only a few of the skippers who rate her.
fn Blocks.recount(edit self, boat: Size, opinions: Set<Size>) {
  block = @places[boat].block
  votes = @poll(
    opinions,
    other => other == boat,
    other => other != boat and @places[other].block == block,
  )
  if votes.size >= 3 { @places[boat].gain += median(votes) }
}

// Returns each boat's place. Each of `ballots` is one skipper's rankings.
pub fn places(boats: Size, ballots: [List<Ranking>]) -> List<Place> {
  var blocks = Blocks(boats, ballots)
  boat_mentions = copy blocks.mentions
  blocks.join_all(max_gap: 0)
  for boat, opinions in boat_mentions { blocks.recount(boat, opinions) }

  // One skipper can sway a join on two unequal votes. So those come last, and after them only the
  // boats that were still alone are recounted.
  groups = List.filled_by(boats, boat => boat).group_by(boat => blocks.places[boat].block)
  blocks.join_all(max_gap: widest_agreement)
  for _, members in groups {
    if members is [boat] { blocks.recount(boat, boat_mentions[boat]) }
  }

  blocks.places
}

// A half rounds toward 0, so it doesn't matter which way round the gains are put.
pub fn median(take gains: List<Int>) -> Int {
  require not gains.is_empty()

  // No more than half of the gains are on either side of it.
  claim 2 * (old gains).count(gain => gain < result) <= (old gains).size
  claim 2 * (old gains).count(gain => gain > result) <= (old gains).size
  claim (any gain in old gains { gain <= result }) and (any gain in old gains { gain >= result })

  // So a majority has its way, whatever the rest say.
  claim every agreed: Int {
    if 2 * (old gains).count(gain => gain == agreed) > (old gains).size { result == agreed }
  }

  gains.sort()
  spec (low, high) = ((gains.size - 1) / 2, gains.size / 2)
  middle = (gains[(gains.size - 1) / 2] + gains[gains.size / 2]) / 2
  prove gains[low] <= middle <= gains[high]
  prove gains[high..].count(gain => gain < middle) == 0
  prove gains[..low + 1].count(gain => gain > middle) == 0
  prove gains.count(gain => gain < middle) <= high
  prove gains.count(gain => gain > middle) <= high
  middle
}
