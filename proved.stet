// A function that takes a closure is only proved for the closures that it's given. So this gives
// `find` one that can stand for any costs, and its claims are then proved for all of them.

import ./tours { ExactLimit, Shape, Tour }

pub fn find_by_table(table: [List<Int>], shape: Shape, exact_up_to: ExactLimit) -> Tour {
  require table.all(row => row.size == table.size)
  claim terminates
  claim never panics

  positions = List.filled_by(table.size, at => at)
  tours.find(positions, (from, to) => table[from][to], shape, exact_up_to)
}
