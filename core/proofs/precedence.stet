// What the lists of pairs hold, and why counting them down tells which nodes may come next.

part of precedence

spec fn are_listed(pairs: [Pair], earlier: [List<Int>], later: [List<Int>]) -> Bool {
  earlier.size == later.size and every node in 0..later.size {
    every other: Int {
      earlier[node].has(other) == is_pair(pairs, other, node)
        and later[node].has(other) == is_pair(pairs, node, other)
    }
  }
}

// A repeated pair is listed equally often under both of its nodes.
spec fn are_mirrored(earlier: [List<Int>], later: [List<Int>]) -> Bool {
  earlier.size == later.size and every a in 0..later.size {
    every b in 0..later.size { later[a].count_of(b) == earlier[b].count_of(a) }
  }
}

// Each node's count is of the pairs that put one of those that are left ahead of it.
pub spec fn Precedence.counts(self, waits: [Int], left: [Int]) -> Bool {
  opaque
  waits.size == @earlier.size
    and every node in 0..waits.size { waits[node] == count_among(@earlier[node], left) }
}

pub spec fn Precedence.releases(self, before: [Int], after: [Int], node: Int) -> Bool {
  before.size == after.size == @earlier.size and every other in 0..after.size {
    after[other] == before[other] - @earlier[other].count_of(node)
  }
}

spec fn count_among(nodes: [Int], left: [Int]) -> Int { nodes.count(node => left.has(node)) }

pub proof fn all_are_counted(precedence: Precedence, waits: [Int], left: [Int]) {
  require waits.size == precedence.later.size
  require every node in 0..waits.size { waits[node] == precedence.earlier[node].size }
  require every pair in precedence.pairs { left.has(pair.earlier) }
  claim precedence.counts(waits, left)

  prove every node in 0..waits.size { count_among(precedence.earlier[node], left) == waits[node] }
}

pub proof fn counts_tell_readiness(precedence: Precedence, waits: [Int], left: [Int]) {
  require precedence.counts(waits, left)
  claim waits.size == precedence.later.size
  claim every node in 0..waits.size {
    waits[node] >= 0 and (waits[node] == 0) == is_ready(precedence.pairs, left, node)
  }
}

pub proof fn one_is_released(
  precedence: Precedence,
  before: [Int],
  after: [Int],
  left: [Int],
  node: Int,
  rest: [Int],
) {
  require precedence.counts(before, left), precedence.releases(before, after, node)
  require is_permutation([node] + rest, left), left.count_of(node) == 1
  claim precedence.counts(after, rest)

  prove every other in 0..after.size {
    after[other] == count_among(precedence.earlier[other], rest)
  } by {
    one_fewer(precedence.earlier[other], left, node, rest)
  }
}

proof fn one_fewer(nodes: [Int], left: [Int], node: Int, rest: [Int]) {
  require is_permutation([node] + rest, left), left.count_of(node) == 1
  decreases nodes.size
  claim count_among(nodes, left) == count_among(nodes, rest) + nodes.count_of(node)

  if nodes.size > 0 {
    last = nodes.size - 1
    one_fewer(nodes[..last], left, node, rest)
    permutation_count_of([node] + rest, left, nodes[last])
  }
}
