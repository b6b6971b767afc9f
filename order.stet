// What a caller's comparison says about the order of a list. `before` may be written with `<` or
// with `<=`, so a tie is false both ways or true both ways.
import ./variation { Swap, after_swaps }

// Whether a has to come before b.
pub inline fn precedes<T>(a: T, b: T, before: fn(T, T) -> Bool) -> Bool {
  before(a, b) and not before(b, a)
}

pub inline fn tie<T>(a: T, b: T, before: fn(T, T) -> Bool) -> Bool { before(a, b) == before(b, a) }

// Whether no item is behind one that it has to come before.
pub spec fn is_in_order<T: Exact>(items: [T], before: fn(T, T) -> Bool) -> Bool {
  every i in 0..items.size {
    every j in 0..i { not before(items[i], items[j]) or before(items[j], items[i]) }
  }
}

// Whether the comparison is a strict weak order on these items, or the `<=` form of one.
pub spec fn is_weak_order<T: Exact>(items: [T], before: fn(T, T) -> Bool) -> Bool {
  is_strict_weak_order(items, (a, b) => before(a, b) and not before(b, a))
}

// Whether each item from `start` on has to wait for another of them, which takes a cycle.
pub spec fn is_stuck<T: Exact>(items: [T], start: Int, before: fn(T, T) -> Bool) -> Bool {
  0 <= start < items.size and every i in start..items.size {
    any j in start..items.size {
      before(items[j], items[i]) and not before(items[i], items[j])
    }
  }
}

// Whether some of the items each have to wait for another of them, so that no order is sorted.
pub spec fn has_cycle<T>(items: [T], before: fn(T, T) -> Bool) -> Bool {
  any order: List<T> {
    is_permutation(order, items) and any start in 0..order.size { is_stuck(order, start, before) }
  }
}

// A comparison may leave some pairs open, as "divides" does, or `<` when there's a NaN. Then 2 can
// tie with 3, and 3 with 4, though 2 comes before 4. The functions below don't assume otherwise, so
// they can take quadratic time.

// Sorts a list by bringing forward, again and again, the first item that's free to go next. That
// leaves a sorted list as it is. It stops early if there's a cycle, since no order is sorted then.
pub fn mend_order<T>(edit items: [T], before: fn(T, T) -> Bool) {
  claim is_permutation(items, old items)
  claim is_in_order(items, before) or any start in 0..items.size { is_stuck(items, start, before) }
  claim if is_in_order(old items, before) { identical(items, old items) }

  // Each item's search for one that it has to wait for goes on from where it last stopped. Starting
  // over each time would take cubic time.
  var stops = List<Size>.filled(items.size, 0)
  for done in 0..items.size {
    invariant are_free_up_to(stops, items, done, before)
    invariant if is_in_order(old items, before) { identical(items, old items) }
    invariant is_permutation(items, old items)
    invariant every j in 0..done {
      every i in j..items.size { not precedes(items[i], items[j], before) }
    }

    next = first_free(items, done, edit stops, before) else return
    move_forward(edit items, next, done)
    move_forward(edit stops, next, done)
  }
}

// Whether, among the items from `start` on, none has to wait for one that's ahead of its own stop.
spec fn are_free_up_to<T: Exact>(
  stops: [Size],
  items: [T],
  start: Size,
  before: fn(T, T) -> Bool,
) -> Bool {
  stops.size == items.size and every i in start..items.size {
    stops[i] < items.size and every j in start..stops[i] {
      not before(items[j], items[i]) or before(items[i], items[j])
    }
  }
}

// Moves an item to an earlier place, and keeps the order of the ones that it passes.
fn move_forward<T>(edit items: [T], from: Size, to: Size) {
  require to <= from < items.size
  claim is_permutation(items, old items)
  claim every i in 0..items.size {
    identical(
      items[i],
      (old items)[if i == to { from } else if to < i <= from { i - 1 } else { i }],
    )
  }

  for at in reverse to..from {
    invariant is_permutation(items, old items)
    invariant every i in 0..items.size {
      identical(
        items[i],
        (old items)[if i == at { from } else if at < i <= from { i - 1 } else { i }],
      )
    }

    items.swap(at, at + 1)
  }
}

// Of the items from `start` on, finds the first that none of the others has to come before.
fn first_free<T>(items: [T], start: Size, edit stops: [Size], before: fn(T, T) -> Bool) -> Size? {
  require start < items.size
  proved require are_free_up_to(stops, items, start, before)
  claim are_free_up_to(stops, items, start, before)
  claim if result is some(at) {
    start <= at < items.size
      and every other in start..items.size { not precedes(items[other], items[at], before) }
  } else {
    is_stuck(items, start, before)
  }

  claim if is_in_order(items, before) { result == start }

  for at in start..items.size {
    invariant are_free_up_to(stops, items, start, before)

    from = max(stops[at], start)
    distance = items[from..].find_where(other => precedes(other, items[at], before)) else return at
    stops[at] = from + distance
  }

  none
}

// Whether each two items that these swaps leave the other way around tie. Only the end counts,
// since a shuffle can reach a legal order by way of an illegal one.
pub fn overturn_only_ties<T>(items: [T], swaps: [Swap], before: fn(T, T) -> Bool) -> Bool {
  claim if result { swaps.all(swap => swap.second < items.size) }
  claim if result and is_in_order(items, before) { is_in_order(after_swaps(items, swaps), before) }

  if swaps.any(swap => swap.second >= items.size) { return false }
  var places = places_after(items, swaps)
  spec varied = after_swaps(items, swaps)

  // An insertion sort of the places meets each overturned pair once, and costs little for the rest.
  for done in 0..places.size {
    invariant places.size == items.size and every place in places { 0 <= place < items.size }
    invariant every j in 0..done {
      every i in 0..j { places[i] <= places[j] }
    }

    invariant if are_in_order(places, items, before) { is_in_order(varied, before) }

    var at = done
    while at > 0 and places[at - 1] > places[at] {
      invariant 0 <= at <= done
      invariant places.size == items.size and every place in places { 0 <= place < items.size }
      invariant every j in 0..=done {
        every i in 0..j { j == at or places[i] <= places[j] }
      }

      invariant if are_in_order(places, items, before) { is_in_order(varied, before) }

      if not tie(items[places[at - 1]], items[places[at]], before) { return false }
      places.swap(at - 1, at)
      at -= 1
    }
  }

  true
}

// Returns, for each position, the place that its item came from.
fn places_after<T>(items: [T], swaps: [Swap]) -> List<Int> {
  require swaps.all(swap => swap.second < items.size)
  claim are_places_of(result, after_swaps(items, swaps), items)

  var places = List.filled_by(items.size, at => at)
  for done, swap in swaps {
    invariant are_places_of(places, after_swaps(items, swaps[..done]), items)

    places.swap(swap.first, swap.second)
  }

  places
}

spec fn are_places_of<T: Exact>(places: [Int], varied: [T], items: [T]) -> Bool {
  places.size == items.size and varied.size == items.size and every i in 0..items.size {
    0 <= places[i] < items.size and identical(varied[i], items[places[i]])
  }
}

// Whether the items at these places are in order.
spec fn are_in_order<T: Exact>(places: [Int], items: [T], before: fn(T, T) -> Bool) -> Bool {
  (every place in places { 0 <= place < items.size }) and every i in 0..places.size {
    every j in 0..i {
      not before(items[places[i]], items[places[j]]) or before(items[places[j]], items[places[i]])
    }
  }
}
