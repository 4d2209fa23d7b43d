// The stored races and series.
part of state

// An entry keeps the allowance that it was scored with, so a later handicap doesn't alter a result.
pub data Entry { sail: Sail, run: Run }
pub data Race { name: Name, wind: Wind, entries: List<Entry> }

pub type RaceIds = List<Text> where 1 <= it.size <= 100, "must have 1 to 100 races"
pub type Discards = Int where it >= 0

// `races` are in the order sailed. Standings aren't stored, but are worked out from those races.
pub data Series { races: RaceIds, discards: Discards } where @discards < @races.size

// The name of the first series that has this race.
pub fn State.series_with(self, season: Int, race_id: Str) -> Text? {
  claim if result is some(name) { @series.row((season, name))?.races.has(race_id) == true }
  claim every name: Text {
    if @series.row((season, name)) is some(series) and series.races.has(race_id) {
      result is not none
    }
  }

  for ((_, name), series) in @series.all().under(season).to_list() {
    if series.races.has(race_id) { return name }
  }

  none
}
