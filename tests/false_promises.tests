// A false promise of a weak order is never reported, and costs the other sorts little.
import shakeout { Options, Run, UnusedVariation, check, investigate, replay }
import ./helpers {
  Pairs, Tasks, comes_before, finding_in, is_linked, numbers, obeys, sites_in, trade,
}

// The only rule is that 30 comes before 170, so the promise is false.
fn long_order(edit run: Run) -> List<Int> {
  run.sorted_with("a", numbers(200), (a, b) => a == 30 and b == 170, promises_weak_order: true)
}

test "a replay can't unsort a long list" {
  expect replay([trade("a", 30, 171)], long_order) fails UnusedVariation { .. }
  expect replay([trade("a", 30, 169)], long_order)[169] == 30
}

test "a replay can't unsort a short list whose promise is false" {
  expect replay([trade("a", 0, 2)], run => {
    run.sorted_with("a", [0, 1, 2], (a, b) => a == 0 and b == 2, promises_weak_order: true)
  }) fails UnusedVariation { .. }
}

test "a test that asks only for a long list's partial order isn't reported" {
  options = Options { runs: 20, max_narrowing_runs: each(0, 10_000) }
  expect check(options, run => comes_before(30, 170, long_order(edit run)))
}

test "a real cause is still found after one that unsorted a long list" {
  seed = each(0..5)
  finding = finding_in(investigate(Options { seed }, run => {
    is_sorted = comes_before(30, 170, long_order(edit run))
    (is_sorted, run.listing("b", numbers(20))[0] == 7)
  }))

  expect finding.variations == [trade("b", 0, 7)]
}

test "a list that was sorted is never reported for being unsorted" (
  tasks: Tasks,
  links: Pairs,
  seed: Int,
) {
  given = tasks.map(task => Int(task)).sorted()
  expect check(Options { runs: 20, seed }, run => {
    order = run.sorted_with("a", given, (a, b) => is_linked(a, b, links), promises_weak_order: true)
    obeys(order, (a, b) => is_linked(a, b, links))
  })
}

// This relies on the rule, and also on 5 and 4 not leading. Sending 2 back to its place would put
// it ahead of 0, which looks like a simpler cause.
fn has_usual_start(edit run: Run) -> Bool {
  items = numbers(6)
  order = run.sorted_with("a", items, (a, b) => a == 0 and b == 2, promises_weak_order: true)
  comes_before(0, 2, order) and order[..2] != [5, 4]
}

test "narrowing a real cause doesn't end at one that a false promise lets unsort a list" {
  options = Options { runs: 1000, seed: each(0..10) }
  finding = finding_in(investigate(options, has_usual_start))
  expect not replay(finding.variations, has_usual_start)
}

// Counts each comparison of two rows.
fn sort_rows(edit run: Run, site: Str, size: Size, edit count: Int) -> List<Int> {
  rows = numbers(size)
  run.sorted_with(site, rows, (a, b) => {
    count += 1
    a % 2 < b % 2
  }, promises_weak_order: true)
}

fn comparisons_beside(middle: F64, site: Str) -> Int {
  var count = 0
  totals = check(Options { runs: 10 }, run => {
    scores = run.sorted_with(site, [1.0, middle, 2.0], (a, b) => a < b, promises_weak_order: true)
    rows = sort_rows(edit run, "rows", 2000, edit count)
    (scores.filter(score => score == 1.0 or score == 2.0), rows.sum())
  })

  expect totals == ([1.0, 2.0], 1_999_000)
  count
}

test "a NaN in a sort of three doesn't slow a long sort" {
  site = each("scores", "rows")
  expect comparisons_beside(0.0 / 0.0, site) <= 3 * comparisons_beside(1.5, site)
}

// The only rule is that the first item comes before the last, so the promise is false.
fn keeps_its_rule(edit run: Run, site: Str, size: Size) -> Bool {
  items = numbers(size)
  order =
    run.sorted_with(site, items, (a, b) => a == 0 and b == size - 1, promises_weak_order: true)
  comes_before(0, size - 1, order)
}

type ShortSize = Int where 3 <= it <= 600
data ShortSort { size: ShortSize, is_first: Bool, shares_site: Bool }
type ShortSorts = List<ShortSort> where 1 <= it.size <= 3

test "no false promise is reported, or makes any run of a long sort compare each pair" (
  sorts: ShortSorts,
  is_narrowed: Bool,
  seed: Int,
) {
  options = Options { runs: 4, seed, max_narrowing_runs: if is_narrowed { 10_000 } else { 0 } }
  expect check(options, run => {
    var count = 0, are_kept = true
    for is_first in [true, false] {
      for sort in sorts.filter(each => each.is_first == is_first) {
        site = if sort.shares_site { "rows" } else { "short" }
        if not keeps_its_rule(edit run, site, sort.size) { are_kept = false }
      }

      if is_first { _ = sort_rows(edit run, "rows", 1500, edit count) }
    }

    expect count <= 50 * 1500
    are_kept
  })
}

test "a real cause in a long sort is found beside a false promise" {
  finding = finding_in(investigate(Options { seed: each(0..3) }, run => {
    var count = 0
    is_kept = keeps_its_rule(edit run, "short", 3)
    order = sort_rows(edit run, "rows", 2000, edit count)
    (is_kept, order[0] + order[999] == 1998)
  }))

  expect sites_in(finding) == ["rows"]
}
