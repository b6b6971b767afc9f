import shakeout { Run, Swap, UnusedVariation, Variation, replay }
import ./helpers { trade }

test "a conventional listing is in the given order" (items: List<Int>) {
  var run = Run.conventional()
  expect run.listing("items", items) == items
}

test "a variation changes only its own site and call" {
  listings = replay([trade("b", 0, 2, call: 2)], run => {
    ["a", "b", "a", "b", "b"].map(site => run.listing(site, ["x", "y", "z"]).join(""))
  })

  expect listings == ["xyz", "xyz", "xyz", "zyx", "xyz"]
}

test "a variation's swaps are made in order" {
  swaps: List<Swap> = [Swap { first: 0, second: 1 }, Swap { first: 1, second: 2 }]
  listed = replay([Variation { site: "a", call: 1, swaps }], run => run.listing("a", [1, 2, 3]))
  expect listed == [2, 3, 1]
}

test "a replay fails if a variation doesn't fit" {
  unfit = each(trade("typo", 0, 1), trade("a", 0, 1, call: 2), trade("a", 0, 3))
  expect replay([unfit], run => run.listing("a", [1, 2, 3])) fails UnusedVariation {
    variation: unfit,
  }
}

test "a replay fails if two variations disagree about one call" {
  expect replay([trade("a", 0, 1), trade("a", 0, 2)], run => run.listing("a", [
    1, 2, 3,
  ])) fails UnusedVariation { .. }
}
