// Narrows the variations that change a test's result, down to the ones that it takes.
//
// `attempt` runs the test under a plan, and returns the variations that were made if the result
// changed. `best` is only ever replaced by such an answer, so narrowing can stop at any point.
import ./plan { Plan, follow }
import ./variation { Variation }

// Narrowing has used all the runs that it was allowed.
pub data OutOfRuns {}

type Attempt = fn(take Plan) -> List<Variation>? fails OutOfRuns

pub fn narrow(edit best: List<Variation>, attempt: Attempt) {
  restore_sites(edit best, attempt)
  restore_calls(edit best, attempt)
}

// Makes each site conventional in turn, and leaves it so if the result still changes.
fn restore_sites(edit best: List<Variation>, attempt: Attempt) {
  for site in sites_of(best) {
    _ = adopt(edit best, best.filter(each => each.site != site), attempt)
  }
}

fn sites_of(variations: [Variation]) -> Set<Text> { Set.of(variations.map(each => each.site)) }

fn restore_calls(edit best: List<Variation>, attempt: Attempt) {
  _ = needed_parts(copy best, rest => adopt(edit best, rest, attempt))
}

// Replaces `best` if the candidate changes the result too, and says whether it did.
fn adopt(edit best: List<Variation>, candidate: [Variation], attempt: Attempt) -> Bool {
  if candidate.is_empty() { return false }
  best = attempt(follow(candidate)) else return false
  true
}

// Drops ever smaller chunks of a list while what's left is enough, until no single part can go.
// This is delta debugging, which finds a few parts among n in about log n tries for each.
fn needed_parts<T: Copy>(
  take parts: List<T>,
  is_enough: fn([T]) -> Bool fails OutOfRuns,
) -> List<T> {
  var kept = take parts, chunk_size = kept.size
  loop {
    chunk_size = max(min(chunk_size, kept.size) / 2, 1)
    size_before = kept.size
    var at = 0
    while at < kept.size {
      rest = kept[..at] + kept[min(at + chunk_size, kept.size)..]
      if is_enough(rest) { kept = rest } else { at += chunk_size }
    }

    if chunk_size == 1 and kept.size == size_before { return kept }
  }
}
