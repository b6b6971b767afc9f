// Tests whose results change by themselves.
import random
import shakeout { Options, investigate }

test "no site is blamed for a result that changes by itself" {
  first_odd_run = each(2, 3, 9)
  stays_odd = each(false, true)
  var count = 0
  verdict = investigate(run => {
    _ = run.listing("innocent", [1, 2, 3, 4, 5])
    count += 1
    count == first_odd_run or (stays_odd and count > first_odd_run)
  })

  expect verdict is :unrepeatable
}

test "no site is blamed for a result that changes by itself twice" {
  second_odd_run = each(4..10)
  var count = 0
  verdict = investigate(run => {
    _ = run.listing("innocent", [1, 2])
    count += 1
    count == 3 or count == second_odd_run
  })

  expect verdict is :unrepeatable
}

test "no site is blamed for a result that changes at random, however often" {
  percent = each(2, 10, 33, 50, 90)
  options = Options { max_narrowing_runs: each(0, 10_000) }
  var rng = random.new(percent)
  for _ in 0..500 {
    verdict = investigate(options, run => {
      _ = run.listing("innocent", [1, 2, 3])
      rng.below(100) < percent
    })

    expect verdict is not :depends(_)
  }
}

test "a result that changes by itself is unrepeatable even if nothing was varied" {
  var count = 0
  verdict = investigate(_ => {
    count += 1
    count == 3 or count == 4
  })

  expect verdict is :unrepeatable
}

// With no narrowing, the third run is the reversal, and the fourth confirms it. There the result
// still differs, but the swap isn't made, so it can't be the cause.
test "a variation isn't reported if the run that confirms it doesn't make it" {
  (odd_site, odd_size) = each(("elsewhere", 2), ("a", 1))
  var count = 0
  verdict = investigate(Options { max_narrowing_runs: 0 }, run => {
    count += 1
    if count != 4 { return run.listing("a", [1, 2])[0] }
    run.listing(odd_site, List.filled(odd_size, 9))[0]
  })

  expect verdict is :unrepeatable
}

test "variations aren't reported if the run that confirms them makes only some" {
  var count = 0
  verdict = investigate(Options { max_narrowing_runs: 0 }, run => {
    count += 1
    if count != 4 { _ = run.listing("sometimes", [1, 2]) }
    run.listing("always", [1, 2])[0]
  })

  expect verdict is :unrepeatable
}

test "a change isn't forgotten if its call is never made again" {
  var count = 0
  verdict = investigate(run => {
    count += 1
    count == 3 and run.listing("once", [1, 2])[0] == 2
  })

  expect verdict is :unrepeatable
}
