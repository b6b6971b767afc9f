// What a caller's comparison says about the order of a list. `before` may be written with `<` or
// with `<=`, so a tie is false both ways or true both ways.
import ./variation { Swap, after_swaps }

// Whether a has to come before b.
pub inline fn precedes<T>(a: T, b: T, before: fn(T, T) -> Bool) -> Bool {
  before(a, b) and not before(b, a)
}

pub inline fn tie<T>(a: T, b: T, before: fn(T, T) -> Bool) -> Bool { before(a, b) == before(b, a) }

// Whether no item is behind one that it has to come before.
pub spec fn is_in_order<T: Exact>(items: [T], before: fn(T, T) -> Bool) -> Bool {
  every i in 0..items.size {
    every j in 0..i { not before(items[i], items[j]) or before(items[j], items[i]) }
  }
}

// Whether the comparison is a strict weak order on these items, or the `<=` form of one.
pub spec fn is_weak_order<T: Exact>(items: [T], before: fn(T, T) -> Bool) -> Bool {
  is_strict_weak_order(items, (a, b) => before(a, b) and not before(b, a))
}

// Whether each item from `start` on has to wait for another of them, which takes a cycle.
pub spec fn is_stuck<T: Exact>(items: [T], start: Int, before: fn(T, T) -> Bool) -> Bool {
  0 <= start < items.size and every i in start..items.size {
    any j in start..items.size {
      before(items[j], items[i]) and not before(items[i], items[j])
    }
  }
}

// Whether some of the items each have to wait for another of them, so that no order is sorted.
pub spec fn has_cycle<T>(items: [T], before: fn(T, T) -> Bool) -> Bool {
  any order: List<T> {
    is_permutation(order, items) and any start in 0..order.size { is_stuck(order, start, before) }
  }
}

// A comparison may leave some pairs open, as "divides" does, or `<` when there's a NaN. Then 2 can
// tie with 3, and 3 with 4, though 2 comes before 4. The functions below don't assume otherwise, so
// they take quadratic time.

// Sorts a list by bringing forward, again and again, the first item that's free to go next. That
// leaves a sorted list as it is. It stops early if there's a cycle, since no order is sorted then.
pub fn mend_order<T>(edit items: [T], before: fn(T, T) -> Bool) {
  claim is_permutation(items, old items)
  claim is_in_order(items, before) or any start in 0..items.size { is_stuck(items, start, before) }
  claim if is_in_order(old items, before) { identical(items, old items) }

  for done in 0..items.size {
    invariant if is_in_order(old items, before) { identical(items, old items) }
    invariant is_permutation(items, old items)
    invariant every j in 0..done {
      every i in j..items.size { not precedes(items[i], items[j], before) }
    }

    next = first_free(items, done, before) else return
    move_forward(edit items, next, done)
  }
}

// Moves an item to an earlier place, and keeps the order of the ones that it passes.
fn move_forward<T>(edit items: [T], from: Size, to: Size) {
  require to <= from < items.size
  claim is_permutation(items, old items)
  claim every i in 0..items.size {
    identical(
      items[i],
      (old items)[if i == to { from } else if to < i <= from { i - 1 } else { i }],
    )
  }

  for at in reverse to..from {
    invariant is_permutation(items, old items)
    invariant every i in 0..items.size {
      identical(
        items[i],
        (old items)[if i == at { from } else if at < i <= from { i - 1 } else { i }],
      )
    }

    items.swap(at, at + 1)
  }
}

// Of the items from `start` on, finds the first that none of the others has to come before.
fn first_free<T>(items: [T], start: Size, before: fn(T, T) -> Bool) -> Size? {
  require start < items.size
  claim if result is some(at) {
    start <= at < items.size
      and every other in start..items.size { not precedes(items[other], items[at], before) }
  } else {
    is_stuck(items, start, before)
  }

  claim if is_in_order(items, before) { result == start }

  for at in start..items.size {
    if every other in start..items.size { not precedes(items[other], items[at], before) } {
      return at
    }
  }

  none
}

// Whether these swaps, made in turn, only ever carry an item past items that it ties with.
pub fn pass_only_ties<T>(items: [T], swaps: [Swap], before: fn(T, T) -> Bool) -> Bool {
  claim if result { swaps.all(swap => swap.second < items.size) }
  claim if result and is_in_order(items, before) { is_in_order(after_swaps(items, swaps), before) }

  var places = List.filled_by(items.size, at => at)
  for done, swap in swaps {
    invariant places.size == items.size and swaps[..done].all(each => each.second < items.size)
    invariant every i in 0..items.size {
      0 <= places[i] < items.size
        and identical(after_swaps(items, swaps[..done])[i], items[places[i]])
    }

    invariant if is_in_order(items, before) {
      is_in_order(after_swaps(items, swaps[..done]), before)
    }

    Swap { first, second } = swap
    if second >= items.size { return false }
    is_clear = every at in first..second {
      tie(items[places[first]], items[places[at + 1]], before)
        and tie(items[places[at]], items[places[second]], before)
    }

    if not is_clear { return false }
    places.swap(first, second)
  }

  true
}
