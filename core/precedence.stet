// Which nodes have to come before which. The nodes are numbered from 0.

// Says that one position comes anywhere ahead of another.
pub data Pair { earlier: Int, later: Int }

Pair is Shown {
  fn text(self) -> Text { "{@earlier} before {@later}" }
}

// The pairs, listed under each of their two nodes.
pub type Precedence {
  pub readonly earlier: List<List<Int>>,
  pub readonly later: List<List<Int>>,
  pub readonly pairs: ProofOnly<List<Pair>>,
}

pub fn Precedence.of(size: Size, pairs: [Pair]) -> Precedence {
  var earlier = List.filled(size, List<Int>()), later = List.filled(size, List<Int>())
  for pair in pairs {
    earlier[pair.later].push(pair.earlier)
    later[pair.earlier].push(pair.later)
  }

  Precedence { earlier, later, pairs: proof_only(pairs) }
}

pub fn Precedence.size(self) -> Size { @later.size }

pub fn Precedence.is_paired(self, node: Int) -> Bool {
  not @earlier[node].is_empty() or not @later[node].is_empty()
}

// Counts, for each node, the pairs that put one of the nodes in `left` ahead of it. A node may come
// next when its count is 0.
pub fn Precedence.waits(self, left: [Int]) -> List<Int> {
  var waits = List.filled(@size(), 0)
  for node in left {
    for later in @later[node] { waits[later] += 1 }
  }

  waits
}

// Brings the counts up to date once a node is no longer left.
pub fn Precedence.release(self, edit waits: [Int], node: Int) {
  for later in @later[node] { waits[later] -= 1 }
}

// Says for each node whether it's one of these.
pub fn Precedence.marks(self, nodes: [Int]) -> List<Bool> {
  var is_marked = List.filled(@size(), false)
  for node in nodes { is_marked[node] = true }

  is_marked
}
