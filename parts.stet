// Finds which parts of a list are needed for something to happen.

// Drops ever smaller chunks of a list while what's left is enough, until no single part can go.
// This is delta debugging, which finds a few parts among n in about log n tries for each.
pub fn needed_parts<T: Copy, E>(take parts: List<T>, is_enough: fn([T]) -> Bool fails E) -> List<T>
    fails E {
  var kept = take parts, chunk_size = kept.size
  loop {
    chunk_size = max(min(chunk_size, kept.size) / 2, 1)
    size_before = kept.size
    var at = 0
    while at < kept.size {
      rest = kept[..at] + kept[min(at + chunk_size, kept.size)..]
      if is_enough(rest) { kept = rest } else { at += chunk_size }
    }

    if chunk_size == 1 and kept.size == size_before { return kept }
  }
}
