// Helpers that run a search through the public interface, and read its report.
import weakspots { Case, Counts, Goal, Options, Report, Spot }
import /src/helpers { Block, cases_of }

pub type Seed = Int where 0 <= it < 20

pub fn search(cases: [Case], goal: Goal = :failures, options: Options = Options {}) -> Report {
  match goal {
    :failures => weakspots.find_failures(cases, options)
    :regressions => weakspots.find_regressions(cases, options)
  }
}

// The cases' ids run c0, c1 and so on through the blocks.
pub fn search_blocks(
  blocks: [Block],
  goal: Goal = :failures,
  options: Options = Options {},
) -> Report {
  search(cases_of(blocks, "c"), goal, options)
}

pub fn only_spot(report: Report) -> Spot {
  [spot] = report.spots else panic("there's one spot")
  spot
}

pub fn conditions_in(report: Report) -> List<Text> { report.spots.map(spot => "{spot.condition}") }

pub fn share(counts: Counts) -> Text { "{counts.failed}/{counts.cases}" }
