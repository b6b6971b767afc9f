import ./variation { with_swaps }

type Place = Int where 0 <= it <= 3

test "each swap names the items that are at its positions by then" (pairs: List<(Place, Place)>) {
  letters: List<Text> = ["a", "b", "c", "d"]
  swaps = pairs.filter(((a, b)) => a < b).map(((first, second)) => Swap { first, second })
  named = traded_items(swaps, at => letters[at])
  expect named.size == swaps.size
  for done, swap in swaps {
    by_then = with_swaps(letters, swaps[..done])
    expect named[done] == (by_then[swap.first], by_then[swap.second])
  }
}
