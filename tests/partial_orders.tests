// Sorts by comparisons that leave some pairs open, so that ties aren't transitive.
import shakeout { Options, Run, Swap, UnusedVariation, Variation, check, investigate, replay }
import ./helpers {
  Pairs, Task, Tasks, comes_before, divides, finding_in, is_linked, numbers, obeys, trade,
}

fn divisors(edit run: Run) -> List<Int> { run.sorted_with("a", [1, 2, 3, 4, 6, 12], divides) }

fn swapping(pairs: [(Int, Int)]) -> Variation {
  Variation { site: "a", call: 1, swaps: pairs.map(((first, second)) => Swap { first, second }) }
}

test "two swaps between ties can't carry 3 past 6" {
  expect replay([swapping([(2, 3), (3, 4)])], divisors) fails UnusedVariation { .. }
}

test "a swap between ties can't carry either one past an item that it doesn't tie with" {
  items = each([2, 4, 5], [5, 2, 4])
  expect replay(
    [trade("a", 0, 2)],
    run => run.sorted_with("a", items, divides),
  ) fails UnusedVariation { .. }
}

test "an item can pass others that don't tie with each other" {
  expect replay([swapping([(0, 1), (1, 2)])], run => run.sorted_with("a", [5, 2, 4], divides))
    == [2, 4, 5]
}

test "swaps can reach a legal order by way of an illegal one" {
  expect replay([swapping([(0, 2), (1, 2)])], run => run.sorted_with("a", [2, 4, 5], divides))
    == [5, 2, 4]
}

test "a test that asks only for a partial order isn't reported" {
  expect check(run => obeys(divisors(edit run), divides))
}

test "a test that asks for more is" {
  finding = finding_in(investigate(run => divisors(edit run)[1]))
  expect finding.causes == ["a, call 1: 2 and 3 traded places"]
}

test "two tasks that a rule leaves open are named, however many others it orders" {
  seed = each(0..10)
  finding = finding_in(investigate(Options { seed }, run => {
    comes_before(5, 9, run.sorted_with("a", numbers(40), (a, b) => b == a + 20))
  }))

  expect finding.causes == ["a, call 1: 5 and 9 traded places"]
}

test "every order that's legal comes up, and no other" {
  var seen = Set<List<Int>>()
  _ = investigate(Options { runs: 300 }, run => {
    seen.add(divisors(edit run))
    true
  })

  expect seen.keys().sorted() == [
    [1, 2, 3, 4, 6, 12],
    [1, 2, 3, 6, 4, 12],
    [1, 2, 4, 3, 6, 12],
    [1, 3, 2, 4, 6, 12],
    [1, 3, 2, 6, 4, 12],
  ]
}

test "a conventional answer obeys a partial order" {
  var run = Run.conventional()
  expect run.sorted_with("a", [4, 3, 2], divides) == [3, 2, 4]

  keys = [2.0, 0.0 / 0.0, 1.0]
  expect run.sorted_with("a", [0, 1, 2], (a, b) => keys[a] < keys[b]) == [1, 2, 0]
}

test "a comparison with a cycle loses no items" {
  expect check(run => {
    run.sorted_with("a", [0, 1, 2, 0], (a, b) => (a + 1) % 3 == b).sorted()
  }) == [0, 0, 1, 2]
}

// Whether a schedule has each task, and obeys each link.
fn schedules(edit run: Run, tasks: Tasks, links: Pairs) -> Bool {
  given = tasks.map(task => Int(task))
  order = run.sorted_with("a", given, (a, b) => is_linked(a, b, links))
  order.sorted() == given.sorted() and obeys(order, (a, b) => is_linked(a, b, links))
}

test "each answer of a search obeys any rule without a cycle" (
  tasks: Tasks,
  links: Pairs,
  seed: Int,
) {
  _ = investigate(Options { runs: 20, seed }, run => {
    expect schedules(edit run, tasks, links)
    true
  })
}

test "so does each answer of a replay" (tasks: Tasks, links: Pairs, wishes: Pairs) {
  pairs = wishes.filter(((a, b)) => a != b).map(((a, b)) => (Int(min(a, b)), Int(max(a, b))))
  if pairs.is_empty() { return }
  replay([swapping(pairs)], run => {
    expect schedules(edit run, tasks, links)
  }) catch UnusedVariation(_) {}
}

test "a replay is refused only if it would break the rule" (links: Pairs, wishes: Pairs) {
  pairs = wishes.filter(((a, b)) => a != b).map(((a, b)) => (Int(min(a, b)), Int(max(a, b))))
  if pairs.is_empty() { return }
  given = numbers(7)
  var wished = copy given
  for (first, second) in pairs { wished.swap(first, second) }

  is_promised = each(true, false)
  replayed = replay([swapping(pairs)], run => {
    some(
      run.sorted_with(
        "a",
        given,
        (a, b) => is_linked(a, b, links),
        promises_weak_order: is_promised,
      )
    )
  }) catch UnusedVariation(_) {
    none
  }

  expect replayed == if obeys(wished, (a, b) => is_linked(a, b, links)) { wished } else { none }
}
