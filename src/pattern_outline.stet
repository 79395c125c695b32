// How the paths that a pattern covers begin, so that an index can find them.
part of pattern

// Each name of the path, with a slash after it.
pub fn with_slashes(names: [Text]) -> List<u8> {
  claim result == slashed(names)

  var path = List<u8>()
  for name in names {
    path.extend(name)
    path.push('/')
  }

  path
}

// The bytes that the pattern spells up to its first star, with a slash after each name. A `?` is
// none, and stands for one character. A pattern that applies at any depth has an empty outline.
pub fn Pattern.outline(self) -> List<u8?> {
  claim result == outline_of(@steps)

  var outline = List<u8?>()
  for done, step in @steps {
    invariant outline + outline_of(@steps[done..]) == outline_of(@steps)

    match step {
      :exact(name) => outline.append(name.bytes.map(byte => some(byte)))
      :wildcard(text, _) => {
        var at = 0
        while at < text.size {
          invariant 0 <= at <= text.size
          invariant outline + wildcard_outline(text.bytes[at..], outline_of(@steps[done + 1..]))
            == outline_of(@steps)

          if text[at] == '*' { return outline }
          is_any = text[at] == '?'
          if text[at] == '\\' and at + 1 < text.size { at += 1 }
          outline.push(if is_any { none } else { text[at] })
          at += 1
        }
      }
      :any_names => return outline
    }

    outline.push('/')
  }

  outline
}

// Whether the outline has more than the fixed start, as that of `/a/b?` has and that of `/a/*b`
// hasn't.
pub fn Pattern.outline_passes_fixed_start(self) -> Bool {
  @steps.first_where(step => step is not :exact(_)) is some(:wildcard(text, _))
    and not text.starts_with("*")
}
