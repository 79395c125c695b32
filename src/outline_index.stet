// Narrows down the files that an accept line has to be tried on, by the path that it spells from
// the top of the tree. A draft may have 100,000 lines, whose names are all common, or are escaped
// and so have no key in a NameIndex.
import ./pattern
import ./rules { Rule }
import ./tree { Names }

// A trie of outlines. Its nodes are numbers, and its root is 0.
type Edges = Map<(Int, u8?), Int>

// `files_at` has the files whose paths begin with an outline, for the node at which each one ends.
pub type OutlineIndex { ends: List<Int>, files_at: Map<Int, List<Int>> }

pub fn OutlineIndex.new(lines: [Rule], files: [Names]) -> OutlineIndex {
  var edges = Edges(), ends = List<Int>(), files_at = Map<Int, List<Int>>()
  for line in lines {
    end = add_outline(edit edges, line.pattern.outline())
    ends.push(end)
    files_at[end] = []
  }

  for file, names in files {
    for (node, _) in walk(edges, pattern.with_slashes(names)) {
      if edit files_at.get(node) is some(listed) { listed.push(file) }
    }
  }

  OutlineIndex { ends, files_at }
}

// Returns the node at which the outline ends.
fn add_outline(edit edges: Edges, outline: [u8?]) -> Int {
  var node = 0
  for byte in outline { node = edges.get_or_insert((node, byte), edges.size + 1) }
  node
}

// Each node that a start of the path leads to, with the size of that start.
fn walk(edges: Edges, path: [u8]) -> List<(Int, Size)> {
  var reached: List<(Int, Size)> = [(0, 0)], done = 0
  while done < reached.size {
    (node, at) = reached[done]
    done += 1
    if at == path.size { continue }
    if edges.get((node, path[at])) is some(next) { reached.push((next, at + 1)) }
    if edges.get((node, none)) is some(next) and path.decode_char(at) is some((_, size)) {
      reached.push((next, at + size))
    }
  }

  reached
}

pub fn OutlineIndex.candidates(self, line: Int) -> [Int] { @files_at[@ends[line]] }
