// Checks what's reported below a severe weak spot.
import weakspots { Case, Goal, Options, Report }
import /src/helpers { Block, cases_of }

fn search(blocks: [Block], goal: Goal = :failures, options: Options = Options {}) -> Report {
  cases = cases_of(blocks, "c")
  match goal {
    :failures => weakspots.find_failures(cases, options)
    :regressions => weakspots.find_regressions(cases, options)
  }
}

fn conditions_in(report: Report) -> List<Text> { report.spots.map(spot => "{spot.condition}") }

fn four_sources(api_failed: Int) -> List<Block> {
  [
    Block { attributes: "source=ocr", size: 1000, failed: 900 },
    Block { attributes: "source=api", size: 1000, failed: api_failed },
    Block { attributes: "source=web", size: 1000, failed: 20 },
    Block { attributes: "source=csv", size: 1000, failed: 20 },
  ]
}

test "a mild source is named beside a severe one" {
  expect conditions_in(search(four_sources(380))) == [`source = "ocr"`, `source = "api"`]
}

test "a mild regression is named, though its rest broke more often" {
  report = search(four_sources(250), :regressions)
  expect conditions_in(report) == [`source = "ocr"`, `source = "api"`]
  expect report.spots[1].rest.broke == 940 and report.spots[1].rest.cases == 3000
}
