// Proves that a boat's leaving changes no result. Nothing calls this code.
import ./boats
import ./handicap { Sail, Season }
import ./privacy { reads_alike }
import ./races { Wanted }
import ./reports
import ./series { SeriesName }
import ./state { State }

// Every route that shows a race's results, a series' standings or a closed round's report.
pub type ResultsRoute =
  | results(Season, Wanted)
  | one_series(Season, SeriesName)
  | report(Season)
  | rescored(Season, Wanted)
  | rescored_series(Season, SeriesName)

// Each gives the same reply or refusal after a boat is removed as it did before.
pub fn leaving_changes_no_result(before: State, sail: Sail, route: ResultsRoute) -> ProofOnly<Bool>
    fails nothing {
  claim result

  var after = copy before

  // allow(lost-edit): this copy is only compared.
  _ = boats.remove_boat(edit after, sail) catch _ {}
  match route {
    :results(season, wanted) =>
      reads_alike(before, after, it => races.results_page(it, season, wanted))
    :one_series(season, name) =>
      reads_alike(before, after, it => series.one_series(it, season, name))
    :report(season) => reads_alike(before, after, it => reports.report_on(it, season))
    :rescored(season, wanted) =>
      reads_alike(before, after, it => reports.rescored_page(it, season, wanted))
    :rescored_series(season, name) =>
      reads_alike(before, after, it => reports.rescored_series(it, season, name))
  }
}
