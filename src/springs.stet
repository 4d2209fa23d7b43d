// Least squares on differences, pictured as points on a line that are joined by springs.

// `stiffness[a][b]` is the spring between point a and an earlier point b.
pub type Springs { stiffness: List<List<F64>>, forces: List<F64> }

pub fn Springs.new(points: Size) -> Springs {
  Springs {
    stiffness: List.filled_by(points, point => List.filled(point, 0.0)),
    forces: List.filled(points, 0.0),
  }
}

pub fn Springs.join(edit self, a: Size, b: Size, stiffness: F64) {
  require a != b

  @stiffness[max(a, b)][min(a, b)] += stiffness
}

pub fn Springs.push(edit self, point: Size, force: F64) { @forces[point] += force }

// Returns where the points come to rest if the first is held at 0. Springs have to lead from it to
// every other.
//
// This is Gaussian elimination. Each point in turn is replaced by springs between its neighbors.
// Stiffnesses are never subtracted, so it stays accurate when some are far weaker than others.
pub fn Springs.settle(take self) -> List<F64> {
  points = @forces.size
  for point in reverse 1..points {
    springs = copy @stiffness[point]
    total = springs.sum()
    if not total > 0.0 { panic("a point isn't joined to the first") }

    for neighbor, spring in springs {
      if spring == 0.0 { continue }
      share = spring / total
      @forces[neighbor] += share * @forces[point]
      for other, edit between in @stiffness[neighbor] { between += share * springs[other] }
    }
  }

  var positions = List.filled(points, 0.0)
  for point in 1..points {
    var force = @forces[point]
    for neighbor, spring in @stiffness[point] { force += spring * positions[neighbor] }
    positions[point] = force / @stiffness[point].sum()
  }

  positions
}

test "springs in a row stretch by the force over their stiffness" {
  var springs = Springs(3)
  springs.join(0, 2, 1.0)
  springs.join(2, 1, 4.0)
  springs.push(1, 8.0)
  expect springs.settle() == [0.0, 10.0, 8.0]
}
