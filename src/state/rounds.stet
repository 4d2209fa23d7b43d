// The stored rounds.
part of state

pub const max_ballots = 1000  // in one round

// While a round is `counting`, its ballots and the fleet stand still so that they can be fitted.
pub type Status = open | counting | closed

pub data Round { reference: Sail, max_change: MaxChange, status: Status }

// Every round before this one is closed.
pub fn State.latest_round(self) -> (Int, Round)? {
  claim if result is some((season, round)) { @rounds.row(season) == round }
  claim every season: Int {
    if @rounds.has(season) { result is some((latest, _)) and season <= latest }
  }

  @rounds.all().to_list().last()
}

pub fn State.is_counting(self) -> Bool {
  claim if @has_rounds_in_line() {
    result == any season: Int { @rounds.row(season)?.status == :counting }
  }

  @latest_round()?.1.status == :counting
}
