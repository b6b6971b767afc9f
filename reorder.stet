// Simplifies the swaps of one answer, often to two items that trade places. `is_enough` says
// whether some other swaps would change the test's result too.
import ./parts { needed_parts }
import ./variation { Swap, swaps_for, with_swaps }

pub fn simplify_swaps<E>(swaps: [Swap], is_enough: fn([Swap]) -> Bool fails E) fails E {
  var simplest = if swaps.size == 1 { swaps.list() } else { with_fewer_items(swaps, is_enough) }
  for at in 0..simplest.size {
    simplest[at] = tightened(simplest[at], closer => {
      var candidate = copy simplest
      candidate[at] = closer
      is_enough(candidate)
    })
  }
}

// Sends items back to their conventional places. An item is named by that place. The ones that
// stay keep their order among themselves, so "b before a" survives until a or b goes. Dropping
// swaps wouldn't do that, since each one changes what the later ones move.
fn with_fewer_items<E>(swaps: [Swap], is_enough: fn([Swap]) -> Bool fails E) -> List<Swap> fails E {
  last = swaps.map(swap => swap.second).max() else return []
  order = with_swaps(List.filled_by(last + 1, place => place), swaps)
  swaps_for(needed_parts(order, rest => is_enough(swaps_for(rest))))
}

// Moves a swap's ends toward each other. If a has to come before b, trading a with anything after b
// breaks that too, but only the tightest swap names b.
fn tightened<E>(swap: Swap, is_enough: fn(Swap) -> Bool fails E) -> Swap fails E {
  second = swap.first + shortest(swap.second - swap.first, distance => {
    is_enough(Swap { first: swap.first, second: swap.first + distance })
  })

  first = second - shortest(second - swap.first, distance => {
    is_enough(Swap { first: second - distance, second })
  })

  Swap { first, second }
}

// Given a distance that's enough, returns one that's 1, or is enough when one less isn't. It
// doubles from 1 before it bisects, so as to find a short one even if some longer ones aren't
// enough.
fn shortest<E>(distance: Int, is_enough: fn(Int) -> Bool fails E) -> Int fails E {
  var too_short = 0, enough = distance
  while enough - too_short > 1 {
    guess = min(max(2 * too_short, 1), (too_short + enough) / 2)
    if is_enough(guess) { enough = guess } else { too_short = guess }
  }

  enough
}
