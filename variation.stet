// How an answer differs from the conventional one.
import ./site_call { SiteCall }

// Two positions in a conventional answer, counted from 0, whose items trade places.
pub data Swap { first: Size, second: Size } where first < second

// The swaps to make, in order, in the answer to one call at a site. Each site counts its own calls,
// from 1.
pub data Variation { site: Text, call: Size, swaps: List<Swap> }
  where call >= 1, not swaps.is_empty()

internal fn Variation.site_call(self) -> SiteCall { SiteCall { site: @site, call: @call } }

// It prints as code, for pasting into a replay.
Variation is Shown {
  fn text(self) -> Text {
    "Variation \{ site: {literal(@site)}, call: {@call}, swaps: {@swaps} }"
  }
}

// Writes text as a string literal. A record's own printing won't do, since it leaves braces as they
// are. Source code also refuses some look-alikes and invisible characters, so this keeps to ASCII.
pub fn literal(text: Str) -> Text {
  escaped = text.chars.map(char => match char {
    '"' | '\\' | '{' | '}' => "\\{char}"
    '\n' => "\\n"
    ' '..='~' => "{char}"
    else => "\\u\{{Int(char).to_radix(16, 1)}}"
  })

  "\"{escaped.join("")}\""
}

pub fn with_swaps<T>(take items: List<T>, swaps: [Swap]) -> List<T> {
  require swaps.all(swap => swap.second < items.size)
  claim is_permutation(result, old items)
  claim identical(result, after_swaps(old items, swaps))

  var swapped = take items
  for swap in swaps { swapped.swap(swap.first, swap.second) }
  swapped
}

// The list that these swaps make. One that's out of range does nothing.
pub spec fn after_swaps<T: Exact>(items: [T], swaps: [Swap]) -> [T] {
  claim result.size == items.size

  last = swaps.last() else return items
  earlier = after_swaps(items, swaps[..swaps.size - 1])
  if last.second >= items.size { return earlier }
  earlier
    .with_item_at(last.first, earlier[last.second])
    .with_item_at(last.second, earlier[last.first])
}

// Returns the fewest swaps that put these items in this order, within the places that they own.
pub fn swaps_for(order: [Int]) -> List<Swap> {
  places = order.sorted()
  var items = copy places, index_of = Map<Int, Size>(), swaps = List<Swap>()
  for at, item in items { index_of[item] = at }

  for at, wanted in order {
    from = index_of[wanted]
    if from == at { continue }
    swaps.push(Swap { first: places[at], second: places[from] })
    index_of[items[at]] = from
    items.swap(at, from)
  }

  swaps
}
