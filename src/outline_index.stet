// Finds the files whose paths begin as an accept line's outline does. The top of file_index.stet
// says when that's needed.
import ./pattern { begins_as, outline_of, slashed }
import ./rules { Rule }
import ./tree { Names }

part proofs/outline_index

// A trie of outlines. Its nodes are numbers, and its root is 0.
type Edges = Map<(Int, u8?), Int>

// `ends` has the node at which each line's outline ends, or none if the outline adds nothing to the
// line's fixed start. `files_at` has, for each of those nodes, the files that begin with its
// outline.
pub type OutlineIndex { ends: List<Int?>, files_at: Map<Int, List<Int>> }

pub spec fn is_outlined_by(file: Names, line: Rule) -> Bool {
  begins_as(slashed(file), outline_of(line.pattern.steps))
}

pub spec fn OutlineIndex.describes(self, lines: [Rule], files: [Names]) -> Bool {
  @ends.size == lines.size and every at, line in lines {
    if @ends[at] is some(end) {
      @files_at.get(end) is some(listed)
        and (every file in listed { 0 <= file < files.size })
        and every file in 0..files.size {
          if is_outlined_by(files[file], line) { listed.has(file) }
        }
    }
  }
}

pub fn OutlineIndex.new(lines: [Rule], files: [Names]) -> OutlineIndex {
  claim result.describes(lines, files)

  var edges = Edges(), ends = List<Int?>(), files_at = Map<Int, List<Int>>()
  for at, line in lines {
    invariant ends.size == at and every _, listed in files_at { listed.is_empty() }
    invariant every done in 0..at {
      if ends[done] is some(end) {
        node_of(edges, outline_of(lines[done].pattern.steps)) == end and files_at.has(end)
      }
    }

    if not line.pattern.outline_passes_fixed_start() {
      ends.push(none)
      continue
    }

    spec before = edges
    end = add_outline(edit edges, line.pattern.outline())
    prove every done in 0..at {
      ends[done] is none or node_of(edges, outline_of(lines[done].pattern.steps)) == ends[done]
    } by {
      nodes_stay(before, edges, outline_of(lines[done].pattern.steps))
    }

    ends.push(end)
    files_at[end] = []
  }

  if files_at.is_empty() { return OutlineIndex { ends, files_at } }

  for file, names in files {
    invariant every _, listed in files_at {
      every each in listed { 0 <= each < file }
    }

    invariant every at, line in lines {
      if ends[at] is some(end) {
        files_at.get(end) is some(listed) and every done in 0..file {
          if is_outlined_by(files[done], line) { listed.has(done) }
        }
      }
    }

    reached = walk(edges, pattern.with_slashes(names))
    prove every at, line in lines {
      if ends[at] is some(end) and is_outlined_by(names, line) {
        reached.has((end, outline_of(line.pattern.steps).size))
      }
    } by {
      walk_follows_outline(edges, slashed(names), reached, outline_of(line.pattern.steps))
    }

    add_file(edit files_at, reached, file)
  }

  OutlineIndex { ends, files_at }
}

fn add_file(edit files_at: Map<Int, List<Int>>, reached: [(Int, Int)], file: Int) {
  claim every node: Int { files_at.has(node) == (old files_at).has(node) }
  claim every node, listed in files_at {
    every other: Int {
      listed.has(other)
        == ((old files_at)[node].has(other)
          or other == file and any each in reached { each.0 == node })
    }
  }

  for done, (node, _) in reached {
    invariant every key: Int { files_at.has(key) == (old files_at).has(key) }
    invariant every key, listed in files_at {
      every other: Int {
        listed.has(other)
          == ((old files_at)[key].has(other)
            or other == file and any each in reached[..done] { each.0 == key })
      }
    }

    if edit files_at.get(node) is some(listed) { listed.push(file) }
  }
}

// Returns the node at which the outline ends.
fn add_outline(edit edges: Edges, outline: [u8?]) -> Int {
  claim node_of(edges, outline) == result and keeps_edges(old edges, edges)

  var node = 0
  for at, byte in outline {
    invariant node_of(edges, outline[..at]) == node and keeps_edges(old edges, edges)

    spec before = edges
    node = edges.get_or_insert((node, byte), edges.size + 1)
    proof nodes_stay(before, edges, outline[..at])
  }

  node
}

// Each node that a start of the path leads to, with the size of that start.
fn walk(edges: Edges, path: [u8]) -> List<(Int, Int)> {
  claim is_walked(edges, path, result, result.size)

  var reached: List<(Int, Int)> = [(0, 0)], done = 0
  while done < reached.size {
    // The list is its own queue, and the items from `done` on have yet to be followed.
    invariant 0 <= done <= reached.size and is_walked(edges, path, reached, done)

    (node, at) = reached[done]
    done += 1
    if at == path.size { continue }
    if edges.get((node, path[at])) is some(next) { reached.push((next, at + 1)) }
    if edges.get((node, none)) is some(next) and path.decode_char(at) is some((_, size)) {
      reached.push((next, at + size))
    }
  }

  reached
}

// The files whose paths begin as the line with this index does, or none if it wasn't indexed.
pub fn OutlineIndex.candidates(self, line: Int) -> [Int]? { @files_at[try @ends[line]] }
