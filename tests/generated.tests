// Tries the package's rules on generated tests, each of which is a list of calls.
import shakeout {
  AcceptedCall, Options, Run, Swap, UnusedVariation, Variation, check, investigate, replay, survey,
}
import ./helpers { calls_in, finding_in, sites_in, steady_in }

type Site = a | b  // With only two, calls often share a site.

type Kind =
  | listing
  | stable_listing
  | sorted_by
  | sorted_with
  | promised_sort
  | choose
  | min_by
  | max_by
  | fresh_id

type Item = Int where 0 <= it <= 8
type Items = List<Item> where it.size <= 8
data Call { kind: Kind, site: Site, items: Items }
type Calls = List<Call> where it.size <= 10

fn rank(item: Int) -> Int { item % 3 }

fn numbers_of(call: Call) -> List<Int> { call.items.map(item => Int(item)) }

fn listed(item: Int?) -> List<Int> {
  if item is some(value) { [value] } else { [] }
}

fn answer(edit run: Run, call: Call) -> List<Int> {
  site = call.site.name
  items = numbers_of(call)
  match call.kind {
    :listing => run.listing(site, items)
    :stable_listing => run.stable_listing(site, items)
    :sorted_by => run.sorted_by(site, items, rank)
    :sorted_with => run.sorted_with(site, items, (a, b) => rank(a) < rank(b))
    :promised_sort =>
      run.sorted_with(site, items, (a, b) => rank(a) < rank(b), promises_weak_order: true)
    :choose => listed(run.choose(site, items))
    :min_by => listed(run.min_by(site, items, rank))
    :max_by => listed(run.max_by(site, items, rank))
    :fresh_id => [run.fresh_id(site)]
  }
}

// Each call is made twice, so that stable collections are listed again.
fn answer_all(edit run: Run, calls: [Call]) -> List<(Call, List<Int>)> {
  calls.repeat(2).map(call => (call, answer(edit run, call)))
}

// What the spec promises about one answer, given the earlier ones.
fn is_legal(call: Call, given: [Int], earlier: [(Call, List<Int>)]) -> Bool {
  items = numbers_of(call)
  has_same_items = given.sorted() == items.sorted()
  is_one_item = given.size == min(items.size, 1) and given.all(item => items.has(item))
  match call.kind {
    :listing => has_same_items
    :stable_listing =>
      has_same_items and earlier.all(((other, its)) => other != call or its == given)
    :sorted_by | :sorted_with | :promised_sort => has_same_items and given.map(rank).is_sorted()
    :choose => is_one_item
    :min_by => is_one_item and items.all(item => rank(given[0]) <= rank(item))
    :max_by => is_one_item and items.all(item => rank(given[0]) >= rank(item))
    :fresh_id =>
      given[0] > 0 and earlier.all(((other, its)) => other.kind != :fresh_id or its != given)
  }
}

fn are_legal(answers: [(Call, List<Int>)]) -> Bool {
  every at, (call, given) in answers { is_legal(call, given, answers[..at]) }
}

// Names the call that got one of the answers, as a report would.
fn name_of(answers: [(Call, List<Int>)], at: Int) -> AcceptedCall {
  site = answers[at].0.site
  AcceptedCall { site: site.name, call: 1 + answers[..at].count(((call, _)) => call.site == site) }
}

// Expects each answer at these sites, and to these calls, to be the one that plain code gives.
fn expect_conventional(answers: [(Call, List<Int>)], sites: [Site], calls: [AcceptedCall] = []) {
  var id_count = 0
  for at, (call, given) in answers {
    items = numbers_of(call)
    if call.kind == :fresh_id { id_count += 1 }
    expected: List<Int> = match call.kind {
      :listing | :stable_listing => items
      :sorted_by | :sorted_with | :promised_sort => items.sorted_by(rank)
      :choose => listed(items.first())
      :min_by => listed(items.min_by(rank))
      :max_by => listed(items.max_by(rank))
      :fresh_id => [id_count]
    }

    if sites.has(call.site) or calls.has(name_of(answers, at)) { expect given == expected }
  }
}

test "conventional answers are the ones that plain code gives" (calls: Calls) {
  var run = Run.conventional()
  expect_conventional(answer_all(edit run, calls), Site.all)
}

test "a test that relies only on legal answers is never reported" (calls: Calls, seed: Int) {
  expect check(Options { runs: 10, seed }, run => are_legal(answer_all(edit run, calls)))
}

type Small = Int where 0 <= it <= 3
data Wish { site: Site, call: Small, swaps: List<(Small, Small)> } where not swaps.is_empty()

test "answers stay legal whatever variations are replayed" (calls: Calls, wishes: List<Wish>) {
  variations = wishes.map(wish => {
    swaps = wish.swaps.map(((first, gap)) => Swap { first, second: first + 1 + gap })
    Variation { site: wish.site.name, call: wish.call + 1, swaps }
  })

  expect are_legal(result_with(variations, run => answer_all(edit run, calls)))
}

// Replays variations, whether or not they all fit.
fn result_with<R: Owned>(variations: [Variation], test_case: fn(edit Run) -> R) -> R {
  var outcome: R? = none
  replay(variations, run => { outcome = test_case(edit run) }) catch UnusedVariation(_) {}
  (take outcome) else panic("the test always returns")
}

// A test that depends on its answers in an irregular way. They also decide which calls it makes, so
// restoring one variation moves the calls that the others are about.
fn tangled(edit run: Run, calls: [Call], rarity: Int) -> Bool {
  tangle(edit run, calls).digest % rarity == 1
}

data Tangle { digest: Int, answers: List<(Call, List<Int>)> }

fn tangle(edit run: Run, calls: [Call]) -> Tangle {
  var digest = 0, answers = List<(Call, List<Int>)>()
  for call in calls.repeat(2) {
    if digest % 5 == 4 { answers.push((call, answer(edit run, call))) }
    given = answer(edit run, call)
    for item in given { digest = (digest * 31 + item) % 1_000_003 }
    answers.push((call, given))
  }

  Tangle { digest, answers }
}

test "a finding reproduces, and needs each of its variations" (calls: Calls, seed: Int) {
  rarity = each(2, 29)
  verdict = investigate(Options { runs: 30, seed }, run => tangled(edit run, calls, rarity))
  expect verdict is not :unrepeatable
  :depends(finding) = verdict else return

  conventional = replay([], run => tangled(edit run, calls, rarity))
  expect replay(finding.variations, run => tangled(edit run, calls, rarity)) != conventional
  expect not finding.was_cut_short and finding.causes.size == finding.variations.size
  for dropped in finding.variations {
    others = finding.variations.filter(other => other != dropped)
    expect result_with(others, run => tangled(edit run, calls, rarity)) == conventional
  }
}

test "a finding reproduces wherever narrowing is cut short" (calls: Calls, seed: Int) {
  options = Options { runs: 30, seed, max_narrowing_runs: each(0, 1, 2, 5, 12) }
  verdict = investigate(options, run => tangled(edit run, calls, 2))
  expect verdict is not :unrepeatable
  :depends(finding) = verdict else return

  expect finding.conventional == "returned {replay([], run => tangled(edit run, calls, 2))}"
  expect finding.varied
    == "returned {replay(finding.variations, run => tangled(edit run, calls, 2))}"
}

test "answers stay legal beside an accepted site, which isn't varied" (calls: Calls, seed: Int) {
  steady = steady_in(investigate(Options { runs: 10, seed, accepted: ["a"] }, run => {
    expect are_legal(answer_all(edit run, calls))
    true
  }))

  expect not steady.varied_sites.has("a")
}

test "an accepted site is conventional in a finding's replay" (drawn: Calls, seed: Int) {
  calls = if each(false, true) {
    drawn.map(call => Call { ..call, kind: :fresh_id })
  } else {
    drawn
  }

  options = Options { runs: 30, seed, max_narrowing_runs: each(0, 5, 10_000), accepted: ["a"] }
  verdict = investigate(options, run => tangled(edit run, calls, 7))
  expect verdict is not :unrepeatable
  :depends(finding) = verdict else return

  expect not sites_in(finding).has("a")
  replayed = replay(finding.variations, run => tangle(edit run, calls))
  expect (replayed.digest % 7 == 1) != replay([], run => tangled(edit run, calls, 7))
  expect_conventional(replayed.answers, [:a])
}

type CallNumber = Int where 1 <= it <= 12
type Picks = List<(Site, CallNumber)> where it.size <= 8

fn picked(picks: Picks) -> List<AcceptedCall> {
  picks.map(((site, call)) => AcceptedCall { site: site.name, call })
}

// The calls as they were drawn, or with more of the kinds that an earlier variation can spoil.
fn each_mix(drawn: Calls) -> List<Call> {
  kinds: List<Kind> = each([], [:fresh_id], [:stable_listing], [:stable_listing, :fresh_id])
  List.filled_by(drawn.size, at => Call {
    ..drawn[at],
    kind: kinds.get(at % 3) else drawn[at].kind,
  })
}

test "an accepted call is conventional in a finding's replay, and isn't named in it" (
  drawn: Calls,
  picks: Picks,
  seed: Int,
) {
  calls = each_mix(drawn)
  accepted_calls = picked(picks)
  options = Options { runs: 20, seed, max_narrowing_runs: each(0, 10_000), accepted_calls }
  surveyed = survey(options, run => {
    tangled_run = tangle(edit run, calls)
    expect are_legal(tangled_run.answers)
    tangled_run.digest % 7 == 1
  })

  for finding in surveyed.findings {
    expect not calls_in(finding)
      .any(((site, call)) => accepted_calls.has(AcceptedCall { site, call }))
    replayed = replay(finding.variations, run => tangle(edit run, calls))
    expect (replayed.digest % 7 == 1) != surveyed.result
    expect_conventional(replayed.answers, [], accepted_calls)
  }
}

test "accepted calls hide only their own answers, and their stable collections' orders" (
  drawn: Calls,
  picks: Picks,
  chosen: CallNumber,
  seed: Int,
) {
  calls = each_mix(drawn)
  if calls.is_empty() { return }
  answers = replay([], run => answer_all(edit run, calls))
  at = chosen % answers.size
  call = answers[at].0
  is_hidden = any other in 0..answers.size {
    picked(picks).has(name_of(answers, other))
      and (other == at or (call.kind == :stable_listing and answers[other].0 == call))
  }

  options = Options { runs: 5, seed }
  before = investigate(options, run => answer_all(edit run, calls)[at].1)
  after = investigate(Options { ..options, accepted_calls: picked(picks) }, run => {
    answer_all(edit run, calls)[at].1
  })

  expect after is not :unrepeatable
  expect (after is :depends(_)) == (before is :depends(_) and not is_hidden)
}

test "an unreached call, or one at an accepted site, changes no survey" (
  drawn: Calls,
  picks: Picks,
  seed: Int,
) {
  calls = each_mix(drawn)
  options = Options { runs: 10, seed, accepted: ["a"] }
  accepted_calls = picked(picks).map(each => {
    if each.site == "a" { each } else { AcceptedCall { ..each, call: each.call + 40 } }
  })

  expect survey(Options { ..options, accepted_calls }, run => tangled(edit run, calls, 7)).findings
    == survey(options, run => tangled(edit run, calls, 7)).findings
}

// Only a random run picks the middle candidate. That run is reported whole, with no narrowing.
test "a replay gives every answer that the reported run got" (calls: Calls, seed: Int) {
  var reported = List<(Call, List<Int>)>()
  verdict = investigate(Options { seed, max_narrowing_runs: 0 }, run => {
    answers = answer_all(edit run, calls)
    is_odd = run.choose("coin", [0, 1, 2]) == 1
    if is_odd and reported.is_empty() { reported = answers }
    is_odd
  })

  replayed = replay(finding_in(verdict).variations, run => {
    answers = answer_all(edit run, calls)
    _ = run.choose("coin", [0, 1, 2])
    answers
  })

  expect replayed == reported
}

const odd_keys: List<F64> = [0.0 / 0.0, -0.0, 0.0, 1.5, 0.0 / 0.0, -1.0 / 0.0, 1.5, 1.0 / 0.0, -2.0]

test "answers stay legal with keys that are NaN, infinite or zero" (items: Items, seed: Int) {
  given = items.map(item => Int(item))
  numbers = given.map(at => odd_keys[at]).filter(key => not key.is_nan()).sorted()
  _ = investigate(Options { runs: 10, seed }, run => {
    sorted = run.sorted_by("sort", given, at => odd_keys[at])
    expect sorted.sorted() == given.sorted()
    expect sorted[..numbers.size].map(at => odd_keys[at]) == numbers

    compared = run.sorted_with("compare", given, (a, b) => odd_keys[a] < odd_keys[b])
    expect compared.sorted() == given.sorted()
    expect compared.map(at => odd_keys[at]).filter(key => not key.is_nan()) == numbers

    least = run.min_by("min", given, at => odd_keys[at]).map(at => odd_keys[at])
    most = run.max_by("max", given, at => odd_keys[at]).map(at => odd_keys[at])
    expect (least is none) == given.is_empty() and (most is none) == given.is_empty()
    expect numbers.is_empty() or (least == numbers.first() and most == numbers.last())
    true
  })
}
