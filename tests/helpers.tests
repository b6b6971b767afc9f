import shakeout { AcceptedCall, Finding, Options, Run, Steady, Swap, Variation, Verdict, check }

// A variation in which two positions trade places.
pub fn trade(site: Str, first: Size, second: Size, call: Size = 1) -> Variation {
  Variation { site, call, swaps: [Swap { first, second }] }
}

pub fn finding_in<R>(verdict: Verdict<R>) -> Finding {
  :depends(finding) = verdict else panic("no dependence was found")
  finding
}

pub fn steady_in<R>(take verdict: Verdict<R>) -> Steady<R> {
  :steady(steady) = take verdict else panic("the test wasn't steady")
  steady
}

// The site of each of a finding's variations.
pub fn sites_in(finding: Finding) -> List<Text> { finding.variations.map(varied => varied.site) }

// The site that each of a finding's causes names, if no site's name has a comma.
pub fn blamed_in(finding: Finding) -> List<Text> {
  finding.causes.map(cause => "{cause.cut(',').0}")
}

// The site and number of each call that a finding varies.
pub fn calls_in(finding: Finding) -> List<(Text, Int)> {
  finding.variations.map(varied => (varied.site, Int(varied.call)))
}

pub fn calls_at(site: Str, calls: [Int]) -> List<AcceptedCall> {
  calls.map(call => AcceptedCall { site, call })
}

pub fn accepting(site: Str, calls: [Int], seed: Int = 0) -> Options {
  Options { seed, accepted_calls: calls_at(site, calls) }
}

// What each run of a search answers at the later site, after one call at the earlier.
pub fn later_answers(options: Options, earlier: Str, later: Str) -> List<Text> {
  var seen = List<Text>()
  _ = check(options, run => {
    _ = run.listing(earlier, [1, 2, 3, 4])
    seen.push("{run.listing(later, [1, 2, 3, 4])} {run.fresh_id(later)}")
    true
  })

  seen
}

// This depends on "headers", "order" and "server", but not on "sum".
pub fn three_accidents(edit run: Run) -> (Text, Int, Text, Int) {
  names: List<Text> = ["Ann", "Bo", "Cy"]
  headers = run.listing("headers", names).join(",")
  order = run.fresh_id("order")
  server = run.choose("server", names) else panic("there are names")
  (headers, order, server, run.listing("sum", [1, 2, 3]).sum())
}

// 0, 1, 2 and so on.
pub fn numbers(size: Size) -> List<Int> { List.filled_by(size, n => n) }

pub fn comes_before(a: Int, b: Int, order: [Int]) -> Bool {
  order.first_where(n => n == a or n == b) == a
}

// Whether no item is behind one that it has to come before.
pub fn obeys(order: [Int], before: fn(Int, Int) -> Bool) -> Bool {
  every at, item in order { order[..at].all(earlier => not before(item, earlier)) }
}

pub fn divides(a: Int, b: Int) -> Bool { a != b and b % a == 0 }

// Each job has two steps, an even number and the next one.
pub fn is_needed_by(a: Int, b: Int) -> Bool { a % 2 == 0 and b == a + 1 }

pub type Task = Int where 0 <= it <= 6
pub type Tasks = List<Task> where it.size <= 8
pub type Pairs = List<(Task, Task)> where it.size <= 6

// Each link puts its lower task first, so there's no cycle. It needn't be transitive.
pub fn is_linked(a: Int, b: Int, links: [(Task, Task)]) -> Bool {
  a < b and links.any(((x, y)) => min(x, y) == a and max(x, y) == b)
}
