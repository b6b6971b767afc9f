// The limit on a sort's size, and the two ways past it. test/refusal.sh reads the panic's message.
import shakeout { Options, Run, check }
import sim
import tasks { StopReport }
import ./helpers { numbers, obeys }

fn countdown(size: Size) -> List<Int> { numbers(size).reversed() }

test "a list over the default limit is sorted with a higher one, or with the promise" {
  rows = countdown(1001)
  expect check(
    Options { runs: 2 },
    run => run.sorted_with("rows", rows, (a, b) => a < b, max_checked_size: 1001),
  ) == rows.reversed()
  expect check(run => run.sorted_with("rows", rows, (a, b) => a < b, promises_weak_order: true))
    == rows.reversed()
}

fn sort_up_to_two(items: [Int], promises_weak_order: Bool = false) -> List<Int> {
  var run = Run.conventional()
  run.sorted_with("a", items, (a, b) => a < b, 2, promises_weak_order)
}

test "a list over max_checked_size is refused, unless it has the promise" {
  sim.allow_panics(1)
  expect sort_up_to_two([2, 1]) == [1, 2]
  expect tasks.isolated(() => sort_up_to_two([3, 2, 1])) fails StopReport { reason: :panic, .. }
  expect sort_up_to_two([3, 2, 1], promises_weak_order: true) == [1, 2, 3]
}

// No two neighbors in 0, 1, 2 and so on break this, so a fast sort would leave them as they are.
fn two_before_zero(a: Int, b: Int) -> Bool { b == 0 and a == 2 }

test "each pair is compared in a list of up to max_checked_size, which is 1,000 by default" {
  var run = Run.conventional()
  expect obeys(run.sorted_with("a", numbers(1000), two_before_zero), two_before_zero)
  expect obeys(run.sorted_with("a", numbers(1200), two_before_zero, 1200), two_before_zero)
}
