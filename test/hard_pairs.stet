// Times some hard inputs with pairs. slow/ has each trade's at twice the size.

import ./orderly { Input, TooSlow }

// Here each move lets a job far away follow its partner.
fn check_strands(size: Size) {
  (items, pairs) = (orderly.shifted_jobs(size), orderly.strands(size, 3))
  input = Input { trade: :oven, items, shape: :any_ends, pairs }
  if not input.mirrored().is_quick("strands", 20) { fail TooSlow { names: ["strands"] } }
}

fn main() {
  check_strands(1600)
  orderly.check_hard_inputs(2000, [
    (:oven, 3999, 3999),
    (:paint_shop, 615_192, 615_192),
    (:courier, 652_294_151, 778_865_412),
    (:products, 1_329_601_279, 1_329_836_499),
  ])
}
