// How the tests write a ballot, as in "B-A 20, C-B -5".
//
// "B-A 20" says that B gains 20 on A in both winds. A wind after a gain gives it for that wind
// alone, as in "B-A 20 light" or "B-A 30 light 500 strong".
import json { Json }
import ./chains { Estimate }
import ./comparisons { Ballot, Comparison }

// This can also hold what a Comparison can't, so that a test can send a ballot that's malformed.
data UncheckedComparison is Json { boat: Text, rival: Text, light: Int?, strong: Int? }

fn parse_comparison(said: Str) -> UncheckedComparison {
  words = said.words().list()
  (boat, some(rival)) = words[0].cut('-') else panic("a comparison begins with two boats")
  var comparison = UncheckedComparison { boat, rival, light: none, strong: none }
  for given in words[1..].chunks(2) {
    gain = given[0].to_int() else panic("it isn't a gain")
    match given[1..] {
      [] => (comparison.light, comparison.strong) = (gain, gain)
      ["light"] => comparison.light = gain
      ["strong"] => comparison.strong = gain
      else => panic("it isn't a wind")
    }
  }

  comparison
}

fn parse(said: Str) -> List<UncheckedComparison> {
  if said.is_blank() { [] } else { said.split(',').map(parse_comparison) }
}

// The ballot as a request's body.
pub fn ballot_json(said: Str) -> Text { json.object().put("comparisons", parse(said)).finish() }

pub fn ballot_from(said: Str) -> Ballot {
  json.try_decode<Ballot>(ballot_json(said)) else panic("the ballot is malformed")
}

// The ballot as the fit sees it in light wind, with A as boat 0, B as boat 1 and so on.
pub fn estimates_from(said: Str) -> List<Estimate> {
  parse(said).filter_map(it => Estimate {
    boat: Size(it.boat[0] - 'A'),
    rival: Size(it.rival[0] - 'A'),
    gain: try it.light,
  })
}

// The same for several skippers' ballots, with a semicolon between them.
pub fn estimates_by_ballot(said: Str) -> List<List<Estimate>> {
  said.split(';').map(estimates_from)
}

test "a gain is for both winds, unless it names one" {
  expect ballot_json("B-A 20, C-B -5 light, 10-9 1 light 2 strong, A-C")
    == `{"comparisons":[{"boat":"B","rival":"A","light":20,"strong":20},`
      + `{"boat":"C","rival":"B","light":-5},{"boat":"10","rival":"9","light":1,"strong":2},`
      + `{"boat":"A","rival":"C"}]}`
}
