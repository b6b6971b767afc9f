type Part = Int where 0 <= it <= 5

test "what's kept is enough, and needs each of its parts" (enough: List<Set<Part>>) {
  parts = List.filled_by(6, n => n)
  kept = needed_parts(parts, rest => is_among(rest, enough))
  expect kept == parts or is_among(kept, enough)
  expect kept.all(dropped => not is_among(kept.filter(part => part != dropped), enough))
}

fn is_among(parts: [Int], sets: [Set<Part>]) -> Bool {
  sets.any(set => set.size == parts.size and set.all(part => parts.has(part)))
}

test "a part is tried again after a later one has gone" {
  expect needed_parts([0, 1, 2], rest => rest == [0, 2] or rest == [2]) == [2]
}
