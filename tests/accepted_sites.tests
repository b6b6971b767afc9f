// Accepting whole sites.
import shakeout { Finding, Options, Run, check, investigate, replay }
import ./helpers { finding_in, later_answers, sites_in, steady_in, three_accidents, trade }

test "an accident that isn't accepted is still found" {
  _ = check(Options { accepted: ["headers", "server"] }, three_accidents) catch Finding(finding) {
    expect sites_in(finding) == ["order"]
    return
  }

  panic("the check passed")
}

test "a test is steady once all its accidents are accepted" {
  options = Options { accepted: ["headers", "order", "server"] }
  expect check(options, three_accidents) == ("Ann,Bo,Cy", 1, "Ann", 6)
  expect steady_in(investigate(options, three_accidents)).varied_sites == ["sum"]
}

test "names match exactly, and a repeated or unreached one is harmless" {
  near_misses: List<Text> = ["Row", "ro", "row ", "row 1", "", "*"]
  expect investigate(Options { accepted: near_misses }, run => run.fresh_id("row")) is :depends(_)
  expect check(Options { accepted: ["row", "other", "row"] }, run => run.fresh_id("row")) == 1
}

test "accepting a site doesn't change what a seed gives the others" {
  expect later_answers(Options { accepted: ["earlier"] }, "earlier", "later")
    == later_answers(Options {}, "earlier", "later")
}

fn order_and_user(edit run: Run) -> (Int, Int) {
  order = run.fresh_id("orders")
  user = run.fresh_id("users")
  expect order != user
  (order, user)
}

test "no site is blamed for taking an accepted site's identifier" {
  options = Options { seed: each(0..20), accepted: ["users"] }
  expect check(options, run => order_and_user(edit run).1) == 2
}

test "a finding leaves an accepted site its identifier" {
  finding = finding_in(investigate(Options { seed: each(0..20), accepted: ["users"] }, run => {
    (order, user) = order_and_user(edit run)
    order < user
  }))

  expect finding.variations == [trade("orders", 0, 2)]
  expect replay(finding.variations, order_and_user) == (3, 2)
}

// Takes 1,000 identifiers at "orders" and 1,000 at "users", by turns.
fn many_ids(edit run: Run) -> List<(Int, Int)> {
  List.filled_by(1000, _ => order_and_user(edit run))
}

// Reversing hides this, so it takes a random run, and nearly all of those take a user's identifier.
fn two_sites_agree(edit run: Run) -> Bool {
  run.listing("left", [1, 2, 3]) == run.listing("right", [1, 2, 3])
}

fn blames_one_listing(finding: Finding) -> Bool { sites_in(finding) is ["left"] | ["right"] }

fn users_and_listings(edit run: Run) -> (Int, Bool) {
  (many_ids(edit run).sum(((_, user)) => user), two_sites_agree(edit run))
}

test "an accident is found among many accepted identifiers" {
  options = Options { seed: each(0..20), accepted: ["users"] }
  finding = finding_in(investigate(options, users_and_listings))
  expect blames_one_listing(finding)
  expect replay(finding.variations, users_and_listings) == (1_001_000, false)
}

// Only a short jump from the conventional identifier does this.
fn is_just_past(id: Int, conventional: Int) -> Bool { conventional < id <= conventional + 100 }

data UnknownUser { id: Int }

test "a short jump is found among accepted identifiers, though the test stops at a wrong one" {
  finding = finding_in(investigate(Options { seed: each(0..5), accepted: ["users"] }, run => {
    var orders = List<Int>()
    for n in 1..=1000 {
      (order, user) = order_and_user(edit run)
      if user != 2 * n { fail UnknownUser { id: user } }
      orders.push(order)
    }

    is_just_past(orders[500], 1001)
  }))

  expect finding.variations == [trade("orders", 0, 2, call: 501)]
}

test "a short jump is found among accepted identifiers that a choice has shifted" {
  options = Options { runs: 300, seed: each(0..5), accepted: ["users"] }
  finding = finding_in(investigate(options, run => {
    has_coupon = run.choose("coupon", [false, true]) == true
    if has_coupon { _ = run.fresh_id("orders") }
    ids = many_ids(edit run)
    has_coupon and is_just_past(ids[500].0, 1002)
  }))

  expect finding.variations == [trade("coupon", 0, 1), trade("orders", 0, 2, call: 502)]
}

test "an accident is found though each varied identifier shifts the accepted ones" {
  finding = finding_in(investigate(Options { seed: each(0..5), accepted: ["users"] }, run => {
    is_large = run.fresh_id("orders") > 100_000
    for _ in 0..300 {
      if order_and_user(edit run).0 % 3 == 0 { _ = run.fresh_id("users") }
    }

    two_sites_agree(edit run) or not is_large
  }))

  expect sites_in(finding) is ["orders", "left" | "right"]
}

test "an accepted site's usual identifier can go to another in a run where it doesn't ask" {
  finding = finding_in(investigate(Options { runs: 500, accepted: ["users"] }, run => {
    if run.fresh_id("orders") == 2 { 0 } else { run.fresh_id("users") }
  }))

  expect finding.variations == [trade("orders", 0, 1)]
}

test "a run that's made again counts toward max_narrowing_runs" {
  limit = each(0..4)
  var count = 0
  finding = finding_in(
    investigate(Options { max_narrowing_runs: limit, accepted: ["users"] }, run => {
      count += 1
      order_and_user(edit run).0 < 100
    })
  )

  // Two runs are conventional, one finds the change, one confirms it and 20 repeat it.
  expect finding.was_cut_short and count == 24 + limit
}
