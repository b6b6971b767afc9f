// Looks for variations that change a test's result.
import random
import ./plan { Plan }
import ./variation { Variation }

// Calls `attempt` with up to `runs` plans, until it returns the variations that changed the result.
// One reversal finds most dependence on order. Shuffles find the rest, such as two listings that
// are expected to agree.
pub fn search<E>(
  runs: Int,
  seed: Int,
  attempt: fn(take Plan) -> List<Variation>? fails E,
) -> List<Variation>? fails E {
  for number in 0..runs {
    plan: Plan = if number == 0 { :reversing } else { :shuffling(random.stream(seed, number)) }
    if attempt(plan) is some(variations) { return variations }
  }

  none
}
