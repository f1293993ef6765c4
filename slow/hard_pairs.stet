// Times the inputs of test/hard_pairs.stet with 4,000 items, which takes over a minute. Build it
// with `stet build`, since `stet run` doesn't optimize.

import ../test/hard_pairs { check_trades }
import ../test/support/timing { Report }

fn main() {
  var report = Report()
  check_trades(edit report, 4000, [
    (:oven, 7999, 7999),
    (:paint_shop, 2_430_392, 2_430_392),
    (:courier, 1_305_324_035, 1_560_504_034),
    (:products, 10_651_730_405, 10_652_672_999),
  ])
  report.finish()
}
