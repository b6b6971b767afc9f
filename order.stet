// What a caller's comparison says about the order of a list. `before` may be written with `<` or
// with `<=`, so a tie is false both ways or true both ways.
import ./variation { Swap }

// Whether a has to come before b.
pub inline fn precedes<T>(a: T, b: T, before: fn(T, T) -> Bool) -> Bool {
  before(a, b) and not before(b, a)
}

pub inline fn tie<T>(a: T, b: T, before: fn(T, T) -> Bool) -> Bool { before(a, b) == before(b, a) }

// A comparison may leave some pairs open, as "divides" does, or `<` when there's a NaN. Then 2 can
// tie with 3, and 3 with 4, though 2 comes before 4. The functions below don't assume otherwise, so
// they take quadratic time.

// Sorts a list by bringing forward, again and again, the first item that's free to go next. That
// leaves a sorted list as it is. It stops early if there's a cycle, since no order is sorted then.
pub fn mend_order<T>(edit items: [T], before: fn(T, T) -> Bool) {
  for done in 0..items.size {
    next = first_free(items, done, before) else return
    for at in reverse done..next { items.swap(at, at + 1) }
  }
}

// Of the items from `start` on, finds the first that none of the others has to come before.
fn first_free<T>(items: [T], start: Size, before: fn(T, T) -> Bool) -> Size? {
  for at in start..items.size {
    if every other in start..items.size { not precedes(items[other], items[at], before) } {
      return at
    }
  }

  none
}

// Whether these swaps, made in turn, only ever carry an item past items that it ties with.
pub fn pass_only_ties<T>(items: [T], swaps: [Swap], before: fn(T, T) -> Bool) -> Bool {
  var places = List.filled_by(items.size, at => at)
  for Swap { first, second } in swaps {
    if second >= items.size { return false }
    is_clear = every at in first..second {
      tie(items[places[first]], items[places[at + 1]], before)
        and tie(items[places[at]], items[places[second]], before)
    }

    if not is_clear { return false }
    places.swap(first, second)
  }

  true
}
