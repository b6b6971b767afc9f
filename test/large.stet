// Runs the package on large tests, where anything quadratic in it would take far too long.
import shakeout { AcceptedCall, Options, Run, Swap, Variation }
import tasks

const item_count = 200_000
const call_count = 50_000

data Unexpected { got: Text }

fn numbers() -> List<Int> { List.filled_by(item_count, n => n) }

fn expect_swap<R: Equal + Shown + Owned>(swap: Swap, call: Size, test_case: fn(edit Run) -> R) {
  verdict = shakeout.investigate(test_case)
  :depends(finding) = verdict else fail Unexpected { got: "no finding" }
  if finding.was_cut_short or finding.variations != [Variation { site: "a", call, swaps: [swap] }] {
    fail Unexpected { got: "{finding}" }
  }
}

fn has_legal_answers(edit run: Run) -> Bool {
  listed = run.stable_listing("set", numbers())
  sorted = run.sorted_by("sort", listed, n => n % 100)
  compared = run.sorted_with("compare", listed, (a, b) => a % 2 < b % 2, promises_weak_order: true)
  ids = Set.of(List.filled_by(call_count, _ => run.fresh_id("id")))
  listed == run.stable_listing("set", numbers())
    and sorted.is_sorted_by(n => n % 100)
    and sorted.sorted() == numbers()
    and compared.is_sorted_by(n => n % 2)
    and compared.sorted() == numbers()
    and ids.size == call_count
}

// Asks each question about a collection after each of 5,000 additions. That's 12 million items for
// each kind of call, so none of them can keep its items.
fn ask_as_it_grows() {
  var run = Run.conventional(), items = List<Int>()
  for item in 0..5000 {
    items.push(item)
    is_conventional = run.stable_listing("a", items) == items
      and run.listing("a", items) == items
      and run.sorted_by("a", items, n => n) == items
      and run.sorted_with("a", items, (a, b) => a < b, promises_weak_order: true) == items
      and run.choose("a", items) == 0
      and run.min_by("a", items, _ => 0) == 0
      and run.max_by("a", items, _ => 0) == 0
    if not is_conventional { fail Unexpected { got: "a varied answer" } }
  }
}

// Half of the identifiers are the users'. Reversing hides both accidents, so they take random runs.
fn among_users(edit run: Run) -> (Int, Bool, Bool) {
  ids = List.filled_by(call_count / 2, _ => (run.fresh_id("orders"), run.fresh_id("users")))
  listed = run.listing("set", numbers())
  (
    ids.sum(((_, user)) => user),
    100_000 < ids[2718].0 < 100_000_000,
    listed[0] + listed[item_count - 1] < item_count,
  )
}

// Each row is a stable listing, an identifier, the listing again and another identifier. Only a
// random run shows the accident.
fn among_rows(edit run: Run) -> Bool {
  var is_odd = false
  for row in 0..call_count / 4 {
    _ = run.stable_listing("a", [row, -1, -2])
    id = run.fresh_id("a")
    if row == 2718 { is_odd = 100_000 < id < 100_000_000 }
    if run.stable_listing("a", [row, -1, -2])[0] != row { fail Unexpected { got: "an order" } }
    if run.fresh_id("a") != 2 * row + 2 { fail Unexpected { got: "an identifier" } }
  }

  is_odd
}

// Accepts the last two calls of each row.
fn expect_one_call_among_rows() {
  numbers = List.filled_by(call_count, n => n + 1).filter(call => call % 4 is 3 | 0)
  accepted_calls = numbers.map(call => AcceptedCall { site: "a", call })
  verdict = shakeout.investigate(Options { accepted_calls }, among_rows)
  :depends(finding) = verdict else fail Unexpected { got: "no finding" }
  if finding.was_cut_short or finding.variations.map(varied => varied.call) != [4 * 2718 + 2] {
    fail Unexpected { got: "{finding}" }
  }
}

// Any of the unused identifiers can pass its number on to the payment.
fn expect_cause_behind_logs() {
  surveyed = shakeout.survey(Options { runs: 300, accepted: ["order"] }, run => {
    for _ in 0..call_count { _ = run.fresh_id("log") }
    run.fresh_id("order") < run.fresh_id("payment")
  })

  if surveyed.to_accept != ["order", "payment"] { fail Unexpected { got: "{surveyed}" } }
}

// The NaN makes the first promise false, but the second is true.
fn expect_fast_beside_nan(site: Str, options: Options) {
  totals = shakeout.check(options, run => {
    scores =
      run.sorted_with(site, [1.0, 0.0 / 0.0, 2.0], (a, b) => a < b, promises_weak_order: true)
    rows = run.sorted_with("rows", numbers(), (a, b) => a % 2 < b % 2, promises_weak_order: true)
    (scores.filter(score => not score.is_nan()), rows.sum())
  })

  if totals != ([1.0, 2.0], 19_999_900_000) { fail Unexpected { got: "{totals}" } }
}

fn main() {
  tasks.isolated(limits: tasks.Limits { memory: 32 << 20 }, ask_as_it_grows)

  expect_swap(Swap { first: 31_415, second: 161_803 }, 1, run => {
    run.listing("a", numbers()).first_where(n => n == 31_415 or n == 161_803) == 31_415
  })

  expect_swap(Swap { first: 15_707, second: 80_901 }, 1, run => {
    sorted = run.sorted_with("a", numbers(), (a, b) => a % 2 < b % 2, promises_weak_order: true)
    sorted.first_where(n => n == 31_414 or n == 161_802) == 31_414
  })

  expect_swap(Swap { first: 0, second: 1 }, 1, run => {
    run.sorted_with("a", numbers(), (a, b) => a / 2 < b / 2, promises_weak_order: true)[0]
  })

  expect_swap(Swap { first: 0, second: 1 }, 27_183, run => {
    ids = List.filled_by(call_count, _ => run.fresh_id("a"))
    ids[27_182] < ids[27_183]
  })

  surveyed = shakeout.survey(Options { runs: 20, accepted: ["users"] }, among_users)
  if not surveyed.is_complete or surveyed.to_accept != ["users", "orders", "set"] {
    fail Unexpected { got: "{surveyed}" }
  }

  expect_one_call_among_rows()
  expect_cause_behind_logs()
  expect_fast_beside_nan("scores", Options {})
  expect_fast_beside_nan("rows", Options {})
  expect_fast_beside_nan("rows", Options { runs: 10, max_narrowing_runs: 0 })

  if not shakeout.check(Options { runs: 10 }, has_legal_answers) {
    fail Unexpected { got: "an illegal answer" }
  }
}
