// Which nodes have to come before which. The nodes are numbered from 0.

part proofs/precedence

import ./rules { are_below, are_pairs_within, is_pair, is_ready }

// Says that one position comes anywhere ahead of another.
pub data Pair { earlier: Int, later: Int }

Pair is Shown {
  fn text(self) -> Text { "{@earlier} before {@later}" }
}

// The pairs, listed under each of their two nodes.
pub type Precedence {
  pub readonly earlier: List<List<Int>>,
  pub readonly later: List<List<Int>>,
  pub readonly pairs: ProofOnly<List<Pair>>,
}
  claim @earlier.size == @later.size and are_pairs_within(@pairs, 0, @later.size)
  claim are_listed(@pairs, @earlier, @later) and are_mirrored(@earlier, @later)

pub fn Precedence.of(size: Size, pairs: [Pair]) -> Precedence {
  proved require are_pairs_within(pairs, 0, size)
  claim result.later.size == size and result.pairs == pairs

  var earlier = List.filled(size, List<Int>()), later = List.filled(size, List<Int>())
  for at, pair in pairs {
    invariant later.size == size and are_listed(pairs[..at], earlier, later)

    earlier[pair.later].push(pair.earlier)
    later[pair.earlier].push(pair.later)
  }

  Precedence { earlier, later, pairs: proof_only(pairs) }
}

pub fn Precedence.size(self) -> Size { @later.size }

pub fn Precedence.is_paired(self, node: Int) -> Bool {
  proved require 0 <= node < @later.size
  claim result == any pair in @pairs { pair.earlier == node or pair.later == node }

  prove every pair in @pairs { is_pair(@pairs, pair.earlier, pair.later) }
  not @earlier[node].is_empty() or not @later[node].is_empty()
}

// Counts, for each node, the pairs that put another ahead of it. A node may come next when its
// count is 0.
pub fn Precedence.waits(self) -> List<Int> {
  claim result.size == @later.size
    and every node in 0..result.size { result[node] == @earlier[node].size }

  @earlier.map(others => Int(others.size))
}

// Brings the counts up to date once a node has been visited.
pub fn Precedence.release(self, edit waits: [Int], node: Int) {
  proved require 0 <= node < @later.size,
    waits.size == @later.size,
    every count in waits { count >= 0 }
  claim @releases(old waits, waits, node)

  for done, later in @later[node] {
    invariant every other in 0..waits.size {
      waits[other] == (old waits)[other] - @later[node][..done].count_of(other)
    }

    waits[later] -= 1
  }
}

// Says for each node whether it's one of these.
pub fn Precedence.marks(self, nodes: [Int]) -> List<Bool> {
  proved require are_below(nodes, @later.size)
  claim result.size == @later.size
    and every node in 0..result.size { result[node] == nodes.has(node) }

  var is_marked = List.filled(@size(), false)
  for node in nodes { is_marked[node] = true }

  is_marked
}
