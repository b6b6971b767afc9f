// What a false promise of a weak order costs the other sorts.
import shakeout { Options, Run, check, investigate }
import ./helpers { comes_before, finding_in, numbers, sites_in }

// Counts each comparison of two rows.
fn sort_rows(edit run: Run, site: Str, size: Size, edit count: Int) -> List<Int> {
  rows = numbers(size)
  run.sorted_with(site, rows, (a, b) => {
    count += 1
    a % 2 < b % 2
  }, promises_weak_order: true)
}

fn comparisons_beside(middle: F64, site: Str) -> Int {
  var count = 0
  totals = check(Options { runs: 10 }, run => {
    scores = run.sorted_with(site, [1.0, middle, 2.0], (a, b) => a < b, promises_weak_order: true)
    rows = sort_rows(edit run, "rows", 2000, edit count)
    (scores.filter(score => score == 1.0 or score == 2.0), rows.sum())
  })

  expect totals == ([1.0, 2.0], 1_999_000)
  count
}

test "a NaN in a sort of three doesn't slow a long sort" {
  site = each("scores", "rows")
  expect comparisons_beside(0.0 / 0.0, site) <= 3 * comparisons_beside(1.5, site)
}

// The only rule is that the first item comes before the last, so the promise is false.
fn keeps_its_rule(edit run: Run, site: Str, size: Size) -> Bool {
  items = numbers(size)
  order =
    run.sorted_with(site, items, (a, b) => a == 0 and b == size - 1, promises_weak_order: true)
  comes_before(0, size - 1, order)
}

type ShortSize = Int where 3 <= it <= 600
data ShortSort { size: ShortSize, is_first: Bool, shares_site: Bool }
type ShortSorts = List<ShortSort> where 1 <= it.size <= 3

test "no false promise is reported, or makes any run of a long sort compare each pair" (
  sorts: ShortSorts,
  is_narrowed: Bool,
  seed: Int,
) {
  options = Options { runs: 4, seed, max_narrowing_runs: if is_narrowed { 10_000 } else { 0 } }
  expect check(options, run => {
    var count = 0, are_kept = true
    for is_first in [true, false] {
      for sort in sorts.filter(each => each.is_first == is_first) {
        site = if sort.shares_site { "rows" } else { "short" }
        if not keeps_its_rule(edit run, site, sort.size) { are_kept = false }
      }

      if is_first { _ = sort_rows(edit run, "rows", 1500, edit count) }
    }

    expect count <= 50 * 1500
    are_kept
  })
}

test "a real cause in a long sort is found beside a false promise" {
  finding = finding_in(investigate(Options { seed: each(0..3) }, run => {
    var count = 0
    is_kept = keeps_its_rule(edit run, "short", 3)
    order = sort_rows(edit run, "rows", 2000, edit count)
    (is_kept, order[0] + order[999] == 1998)
  }))

  expect sites_in(finding) == ["rows"]
}
