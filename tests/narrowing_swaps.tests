// Narrowing one answer's swaps, often to two items that trade places.
import shakeout { Run, Swap, Variation, investigate }
import ./helpers { comes_before, finding_in, numbers, trade }

test "a dependence on the order of two items is narrowed to exactly those" {
  a = each(0..9)
  b = each(a + 1..10)
  finding = finding_in(investigate(run => comes_before(a, b, run.listing("a", numbers(10)))))
  expect finding.variations == [trade("a", a, b)]
}

test "two items are found among a thousand, in a few runs" {
  var count = 0
  finding = finding_in(investigate(run => {
    count += 1
    comes_before(271, 828, run.listing("a", numbers(1000)))
  }))

  expect finding.variations == [trade("a", 271, 828)]
  expect count <= 100
}

test "a dependence on the first item is narrowed to the first two" {
  finding = finding_in(investigate(run => run.listing("a", numbers(50))[0]))
  expect finding.variations == [trade("a", 0, 1)]
}

test "a dependence on the whole order is narrowed to two neighbors" {
  finding = finding_in(investigate(run => run.listing("a", numbers(50))))
  expect finding.variations is [Variation { swaps: [swap], .. }] and swap.second == swap.first + 1
}

test "one swap is found that overturns two pairs at once" {
  finding = finding_in(investigate(run => {
    order = run.listing("a", numbers(20))
    comes_before(2, 5, order) or comes_before(11, 17, order)
  }))

  expect finding.variations == [trade("a", 2, 17)]
}

test "two swaps are kept if it takes both" {
  finding = finding_in(investigate(run => {
    order = run.sorted_by("a", numbers(20), n => n / 10)
    comes_before(2, 5, order) or comes_before(11, 17, order)
  }))

  swaps: List<Swap> = [Swap { first: 2, second: 5 }, Swap { first: 11, second: 17 }]
  expect finding.variations == [Variation { site: "a", call: 1, swaps }]
}

test "a dependence on a stable sort is narrowed to the two items that tie" {
  finding = finding_in(investigate(run => {
    comes_before(4, 10, run.sorted_by("a", numbers(12), n => n % 3))
  }))

  // The sorted list is 0 3 6 9, 1 4 7 10, 2 5 8 11.
  expect finding.variations == [trade("a", 5, 7)]
}

test "a choice is narrowed to the earliest candidate that shows the change" {
  finding = finding_in(investigate(run => run.choose("a", numbers(100)) is some(n) and n >= 37))
  expect finding.variations == [trade("a", 0, 37)]
}

test "a dependence on rising identifiers is narrowed to two that trade places" {
  finding =
    finding_in(investigate(run => List.filled_by(9, _ => run.fresh_id("a"))[3..5].is_sorted()))
  expect finding.variations == [trade("a", 0, 1, call: 4)]
}

test "a dependence on small identifiers is narrowed to the first that's too large" {
  finding = finding_in(investigate(run => run.fresh_id("a") <= 0xffff))
  expect finding.variations == [trade("a", 0, 0xffff)]
}

test "a dependence on how identifiers sort as text is narrowed to 10" {
  finding = finding_in(investigate(run => {
    ids = List.filled_by(5, _ => run.fresh_id("a"))
    "{ids[4]}" >= "4"
  }))

  expect finding.causes == ["a, call 5: identifier 10 was given in place of 5"]
}
