// Why a walk along a path reaches the end of every outline that the path begins with.
part of outline_index

spec fn node_of(edges: Edges, outline: [u8?]) -> Int? {
  decreases outline.size

  if outline.size == 0 { return 0 }

  above = try node_of(edges, outline[..outline.size - 1])
  if edges.get((above, outline[outline.size - 1])) is some(node) { node } else { none }
}

spec fn keeps_edges(before: Edges, edges: Edges) -> Bool {
  every edge, node in before { edges.get(edge) == node }
}

proof fn nodes_stay(before: Edges, edges: Edges, outline: [u8?]) {
  require keeps_edges(before, edges)
  claim if node_of(before, outline) is some(node) { node_of(edges, outline) == node }
  decreases outline.size

  if outline.size > 0 { nodes_stay(before, edges, outline[..outline.size - 1]) }
}

// Whether `reached` has the root, and all that's one step on from its first `count` items.
spec fn is_walked(edges: Edges, path: [u8], reached: [(Int, Int)], count: Int) -> Bool {
  reached.has((0, 0)) and every done in 0..min(count, reached.size) {
    (node, at) = reached[done]
    if 0 <= at < path.size {
      (if edges.get((node, path[at])) is some(next) { reached.has((next, at + 1)) })
        and if path[at] < 128 and edges.get((node, none)) is some(next) {
          reached.has((next, at + 1))
        }
    }
  }
}

proof fn walk_follows_outline(edges: Edges, path: [u8], reached: [(Int, Int)], outline: [u8?]) {
  require is_walked(edges, path, reached, reached.size)
  claim if begins_as(path, outline) and node_of(edges, outline) is some(node) {
    reached.has((node, outline.size))
  }

  decreases outline.size

  if outline.size > 0 {
    walk_follows_outline(edges, path, reached, outline[..outline.size - 1])
  }
}
