// What a false promise of a weak order costs the other sorts.
import shakeout { Options, Run, check }

// Counts each comparison of two rows.
fn sort_rows(edit run: Run, site: Str, size: Size, edit count: Int) -> List<Int> {
  rows = List.filled_by(size, n => n)
  run.sorted_with(site, rows, (a, b) => {
    count += 1
    a % 2 < b % 2
  }, promises_weak_order: true)
}

fn comparisons_beside(middle: F64, site: Str) -> Int {
  var count = 0
  totals = check(Options { runs: 10 }, run => {
    scores = run.sorted_with(site, [1.0, middle, 2.0], (a, b) => a < b, promises_weak_order: true)
    rows = sort_rows(edit run, "rows", 2000, edit count)
    (scores.filter(score => score == 1.0 or score == 2.0), rows.sum())
  })

  expect totals == ([1.0, 2.0], 1_999_000)
  count
}

test "a NaN in a sort of three doesn't slow a long sort" {
  site = each("scores", "rows")
  expect comparisons_beside(0.0 / 0.0, site) <= 3 * comparisons_beside(1.5, site)
}
