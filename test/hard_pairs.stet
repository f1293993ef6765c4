// Times some hard inputs with pairs. slow/ has each trade's at twice the size.

import ./support/orderly { Input, Trade }
import ./support/timing { Report }

// Runs each trade's hard input and its mirror image. `known_costs` has the cost of a good tour for
// each, and an answer may be 1% above that.
pub fn check_trades(edit report: Report, size: Size, known_costs: [(Trade, Int, Int)]) {
  for (trade, cost, mirror_cost) in known_costs {
    input = Input.hard(trade, size)

    // The products are slow without pairs too.
    times = if trade == :products { 3 } else { 20 }
    report.check_pairs(trade.name, input, times, cost + cost / 100)
    report.check_pairs(
      "mirrored {trade.name}",
      input.mirrored(),
      times,
      mirror_cost + mirror_cost / 100,
    )
  }
}

fn main() {
  var report = Report()
  report.check_pairs("strands", Input.stranded_oven(1600).mirrored(), 20)
  check_trades(edit report, 2000, [
    (:oven, 3999, 3999),
    (:paint_shop, 615_192, 615_192),
    (:courier, 652_294_151, 778_865_412),
    (:products, 1_329_601_279, 1_329_836_499),
  ])
  report.finish()
}
