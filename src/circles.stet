// Finds comparisons on one ballot that contradict one another.
import graph
import ./comparisons { Ballot }
import ./handicap { Wind }

// How far a circle may be from adding up, in seconds an hour for each comparison in it.
const slack = 30

// Returns the positions, in order, of some comparisons that go round a circle and are further than
// that from adding up.
//
// Going along a comparison costs the slack plus its gain, and going back the slack less its gain.
// So a circle is too far out just if it costs less than nothing, one way round or the other.
pub fn contradiction_in(ballot: Ballot, wind: Wind) -> List<Int>? {
  var points = Map<Text, Int>()  // by sail number
  var edges = List<(Int, Int)>(), costs = List<i32>(), positions = List<Int>()
  for position, comparison in ballot.comparisons {
    gain = comparison.gain_in(wind) else continue
    for sail in [comparison.boat, comparison.rival] {
      if not points.has(sail) { points[sail] = points.size }
    }

    (boat, rival) = (points[comparison.boat], points[comparison.rival])
    edges.extend([(rival, boat), (boat, rival)])
    costs.extend([i32(slack + gain), i32(slack - gain)])
    positions.extend([position, position])
  }

  network = graph.Network.from_edges(points.size, edges) else panic("every boat has a point")

  // allow(slow-guard): the search goes through every point anyway.
  _ = network.bellman_ford(points.values(), costs) catch circle {
    return circle.edges.map(edge => positions[edge]).sorted()
  }

  none
}
