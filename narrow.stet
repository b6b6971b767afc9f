// Narrows the variations that change a test's result, down to the ones that it takes.
//
// `attempt` runs the test under a plan, and returns the variations that were made if the result
// changed. `best` is only ever replaced by such an answer, so narrowing can stop at any point.
import ./parts { needed_parts }
import ./plan { Plan, follow }
import ./reorder { simplify_swaps }
import ./search { search }
import ./site_call { SiteCall }
import ./variation { Swap, Variation }

// Narrowing has used all the runs that it was allowed.
pub data OutOfRuns {}

type Attempt = fn(take Plan) -> List<Variation>? fails OutOfRuns

// `runs` and `seed` are for any new searches that it takes.
pub fn narrow(edit best: List<Variation>, runs: Int, seed: Int, attempt: Attempt) {
  loop {
    simplify(edit best, attempt)
    best = search_fewer_sites(sites_of(best), runs, seed, attempt) else return
  }
}

// A site can seem to be needed just because it decides which call to another site gets which items.
// So this leaves out each site in turn, and tries new variations of the others.
fn search_fewer_sites(
  sites: Set<Text>,
  runs: Int,
  seed: Int,
  attempt: Attempt,
) -> List<Variation>? {
  if sites.size < 2 { return none }
  for left_out in sites {
    others = sites.filter(site => site != left_out)
    found = search(runs, seed, plan => attempt(:only_at(others, plan)))
    if found is not none { return found }
  }

  none
}

fn simplify(edit best: List<Variation>, attempt: Attempt) {
  restore_sites(edit best, attempt)
  restore_calls(edit best, attempt)

  // A simpler answer to one call can make another call's variation needless, or simpler too.
  loop {
    before = complexity(best)
    was_one_call = best.size == 1
    for varied in copy best {
      call = varied.site_call()
      simplify_swaps(varied.swaps, swaps => adopt(edit best, amended(best, call, swaps), attempt))
    }

    if was_one_call and complexity(best).0 == 1 { return }
    restore_calls(edit best, attempt)
    if complexity(best) >= before { return }
  }
}

// Fewer swaps are simpler, and then shorter ones.
fn complexity(variations: [Variation]) -> (Int, Int) {
  swaps = variations.flat_map(each => each.swaps)
  (swaps.size, swaps.sum(swap => swap.second - swap.first))
}

// Returns the variations, with other swaps for one call.
fn amended(variations: [Variation], call: SiteCall, swaps: [Swap]) -> List<Variation> {
  variations.filter_map(each => {
    if each.site_call() != call { return each }
    if swaps.is_empty() { none } else { Variation { ..each, swaps } }
  })
}

// Makes sites conventional, and leaves them so if the result still changes. It ends by trying them
// one at a time, but starts with batches, since names that come from data can make thousands.
fn restore_sites(edit best: List<Variation>, attempt: Attempt) {
  _ = needed_parts(sites_of(best).keys(), rest => {
    varied_sites = Set.of(rest)
    adopt(edit best, best.filter(each => varied_sites.has(each.site)), attempt)
  })
}

fn sites_of(variations: [Variation]) -> Set<Text> { Set.of(variations.map(each => each.site)) }

fn restore_calls(edit best: List<Variation>, attempt: Attempt) {
  _ = needed_parts(copy best, rest => adopt(edit best, rest, attempt))
}

// Replaces `best` if the candidate changes the result too, and says whether it did.
fn adopt(edit best: List<Variation>, candidate: [Variation], attempt: Attempt) -> Bool {
  if candidate.is_empty() { return false }
  best = attempt(follow(candidate)) else return false
  true
}
