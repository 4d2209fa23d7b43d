// Joins boats into blocks by majority vote.
//
// Every boat starts as a block of her own. A skipper who has ranked boats of two blocks has one
// vote on what the one gains on the other, however many boats and rankings that takes. The two
// blocks with the most votes are joined at the median, and so on while any two have a majority.
//
// Suppose that all the skippers but one agree. Then the median of three or more votes is what they
// say, and so is that of two equal votes. Those joins come before any other, and a join moves
// nothing within a block. So each pair that two of them ranked ends up in one block, exactly as
// they said.
import ./rankings { Ranking, whole_seconds }

// If there are only two votes, they make a majority when they're this close, in seconds an hour.
const widest_agreement = 30

// Only the differences between the gains in one block mean anything.
pub data Place { block: Size, gain: Int }

// One of a skipper's rankings, as (boat, gain). It's in whole seconds so that equal votes are
// equal.
type Opinion { skipper: Size, gains: List<(Size, Int)> }

// Two blocks that have a majority. `gap` is how far apart the votes are if there are just two, and
// otherwise 0.
type Link { block: Size, rival: Size, votes: Int, gap: Int }

fn is_stronger(a: Link, b: Link) -> Bool {
  (-a.votes, a.gap, a.block, a.rival) < (-b.votes, b.gap, b.block, b.rival)
}

type Blocks {
  opinions: List<Opinion>,    // in order of skipper
  places: List<Place>,        // by boat
  mentions: List<Set<Size>>,  // the opinions that rate each block, or none once it's been joined
}

fn Blocks.new(boats: Size, ballots: [List<Ranking>]) -> Blocks {
  var opinions = List<Opinion>(), mentions = List.filled(boats, Set<Size>())
  for skipper, ballot in ballots {
    for ranking in ballot {
      gains = ranking.ratings.map(rating => (rating.boat, whole_seconds(rating.gain)))
      for (boat, _) in gains { mentions[boat].add(opinions.size) }
      opinions.push(Opinion { skipper, gains })
    }
  }

  Blocks { opinions, places: List.filled_by(boats, block => Place { block, gain: 0 }), mentions }
}

// Where an opinion puts a block as a whole.
fn Blocks.level(self, opinion: Opinion, block: Size) -> Int {
  median(opinion.gains.filter_map(((boat, gain)) => {
    if @places[boat].block == block { gain - @places[boat].gain } else { none }
  }))
}

// What `block` gains on `rival`, according to each skipper who has ranked them together.
fn Blocks.votes(self, block: Size, rival: Size) -> List<Int> {
  shared = @mentions[block].intersection(@mentions[rival]).into_list()
  shared.group_by(at => @opinions[at].skipper).map((_, own) => {
    median(own.map(at => @level(@opinions[at], block) - @level(@opinions[at], rival)))
  })
}

// How many votes there are on `block` and each other. It's far quicker than working them out.
fn Blocks.turnouts(self, block: Size) -> List<Int> {
  var turnouts = List.filled(@mentions.size, 0), last_voters = List.filled(@mentions.size, -1)
  for at in @mentions[block].keys().sorted() {
    opinion = @opinions[at]
    for (boat, _) in opinion.gains {
      rival = @places[boat].block
      if last_voters[rival] != opinion.skipper { turnouts[rival] += 1 }
      last_voters[rival] = opinion.skipper
    }
  }

  turnouts
}

// Adds the links between `block` and those made before it.
fn Blocks.add_links(self, block: Size, edit links: Heap<Link>) {
  for rival, votes in @turnouts(block)[..block] {
    if votes < 2 { continue }
    gap = if votes == 2 and @votes(block, rival) is [a, b] { (a - b).abs() } else { 0 }
    if gap <= widest_agreement { links.push(Link { block, rival, votes, gap }, is_stronger) }
  }
}

// Replaces two blocks with a new one, and returns it.
fn Blocks.join(edit self, block: Size, rival: Size) -> Size {
  (joined, gain) = (@mentions.size, median(@votes(block, rival)))
  for edit place in @places {
    if place.block == block { place.gain += gain }
    if place.block == block or place.block == rival { place.block = joined }
  }

  both = replace(edit @mentions[block], Set()).union(replace(edit @mentions[rival], Set()))
  @mentions.push(both)
  joined
}

// Returns each boat's place. Each of `ballots` is one skipper's rankings.
pub fn places(boats: Size, ballots: [List<Ranking>]) -> List<Place> {
  var blocks = Blocks(boats, ballots), links = Heap<Link>()
  for block in 0..boats { blocks.add_links(block, edit links) }
  while links.pop(is_stronger) is some(link) {
    if blocks.mentions[link.block].is_empty() or blocks.mentions[link.rival].is_empty() { continue }
    joined = blocks.join(link.block, link.rival)
    blocks.add_links(joined, edit links)
  }

  blocks.places
}

// A half rounds toward 0, so it doesn't matter which way round the gains are put.
pub fn median(take gains: List<Int>) -> Int {
  require not gains.is_empty()

  gains.sort()
  (gains[(gains.size - 1) / 2] + gains[gains.size / 2]) / 2
}
