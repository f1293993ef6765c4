// Times four hard inputs with pairs, and their mirror images. slow/ has them at twice the size.

import ./orderly

fn main() {
  orderly.check_hard_inputs(2000, [
    (:oven, 3999, 3999),
    (:paint_shop, 615_192, 615_192),
    (:courier, 652_294_151, 778_865_412),
    (:products, 1_329_601_279, 1_329_836_499),
  ])
}
