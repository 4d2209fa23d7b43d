// A stored race's results, as they're shown. Rescoring a race is scoring a copy of it that has
// other allowances, so both kinds of result come from `scores_in`.
import json { Json }
import ./handicap { Handicap, Sail, Wind }
import ./points { Places }
import ./scoring { Elapsed, Run, Score }
import ./state { Entry, Race }

fn scores_in(race: Race) -> List<Score> { scoring.score(race.entries.map(entry => entry.run)) }

pub data Placing { sail: Sail, elapsed: Elapsed?, score: Score }
Placing is Json { writes_null = true }

// Returns one for each entry, in the same order.
pub fn placings_in(race: Race) -> List<Placing> {
  claim result.map(it => (it.sail, it.elapsed)) == race.entries.map(it => (it.sail, it.run.elapsed))
  claim result.map(it => it.score) == scoring.score(race.entries.map(it => it.run))

  scores = scores_in(race)
  List.filled_by(race.entries.size, i => Placing {
    sail: race.entries[i].sail,
    elapsed: race.entries[i].run.elapsed,
    score: scores[i],
  })
}

// What a series takes from the race.
pub fn places_in(race: Race) -> Places {
  claim every it in placings_in(race) { result.has(it.sail) }
  claim every sail, place in result {
    any it in placings_in(race) { it.sail == sail and it.score.place == place }
  }

  Map.of(placings_in(race), it => (it.sail, it.score.place))
}

// The race as it would have been recorded with these handicaps.
pub fn with_handicaps(race: Race, new_handicaps: Map<Text, Handicap>) -> Race {
  entries = race.entries.map(entry => {
    allowance = new_handicaps.get(entry.sail)?.in_wind(race.wind) else entry.run.allowance
    Entry { sail: entry.sail, run: Run { elapsed: entry.run.elapsed, allowance } }
  })

  Race { name: race.name, wind: race.wind, entries }
}

pub data BothScores { sail: Sail, elapsed: Elapsed?, recorded: Score, rescored: Score }
BothScores is Json { writes_null = true }

// Puts each entry's rescored result beside her recorded one.
pub fn both_scores_in(race: Race, new_handicaps: Map<Text, Handicap>) -> List<BothScores> {
  claim result.map(it => (it.sail, it.elapsed)) == race.entries.map(it => (it.sail, it.run.elapsed))
  claim result.map(it => it.recorded) == scoring.score(race.entries.map(it => it.run))
  claim result.map(it => it.rescored) == scoring.score(result.map(it => Run {
    elapsed: it.elapsed,
    allowance: it.rescored.allowance,
  }))

  // A boat that wasn't in the fleet at closing has no new handicap.
  claim every it in result {
    it.rescored.allowance == match new_handicaps.get(it.sail) {
      some(new) => if race.wind is :light { new.light } else { new.strong }
      none => it.recorded.allowance
    }
  }

  // These are the places that a rescored series takes.
  claim result.map(it => (it.sail, it.rescored))
    == placings_in(with_handicaps(race, new_handicaps)).map(it => (it.sail, it.score))

  rescored = scores_in(with_handicaps(race, new_handicaps))
  recorded = scores_in(race)
  List.filled_by(race.entries.size, i => BothScores {
    sail: race.entries[i].sail,
    elapsed: race.entries[i].run.elapsed,
    recorded: recorded[i],
    rescored: rescored[i],
  })
}

pub data RaceReply<Row> { id: Text, name: Text, wind: Wind, results: List<Row> }

pub RaceReply<Row: Json> is Json

// The winner comes first, and boats that didn't finish come last.
pub fn in_finishing_order<Row: Copy>(
  id: Str,
  race: Race,
  take rows: List<Row>,
  place_of: fn(Row) -> Int?,
) -> RaceReply<Row> {
  claim result.id == id and is_permutation(result.results, old rows)

  rows.sort_by(row => place_of(row) else Int.max_value())
  RaceReply { id, name: race.name, wind: race.wind, results: rows }
}
