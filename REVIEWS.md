# Reviews

## 2027-01-07, at 9135858
I found two bugs. Both are narrow: they take a result that has a NaN, and a Map whose values print in their own way. I found none in accepted calls.

### What I tried
- 100,000 generated tests whose later calls depend on their earlier answers, with accepted calls and sites, and with narrowing sometimes cut short. Every answer was legal, and none was called unrepeatable. Every finding replayed, named no accepted call, and left those conventional. Every survey's list made its test steady. Four steady verdicts missed an accident that one swap shows, and 5,000 runs found all four.
- Keys that hold a NaN, the two zeros, extreme seeds and call numbers, and quotes, commas and brackets as Chars and Texts beside a NaN.
- Listings and promised sorts of 200,000 items, 2,000 sites, 2,000 accepted stable listings, and dependency orders of up to 1,000 items.
- Importing the package into a new project, and running and proving that.

### Bugs
**1. Beside a NaN, two amounts can change owners and the test is still called steady.**

```stet
data Dollars { n: Int }
Dollars is Shown { fn text(self) -> Text { "${@n.with_commas()}" } }

fn prizes(edit run: Run, mean: F64) -> (F64, Map<Text, Dollars>) {
  names = run.listing("s", ["Ann", "Bo"])
  (mean, Map.of_pairs([(names[0], Dollars { n: 1500 }), (names[1], Dollars { n: 1200 })]))
}
```

- Input: `shakeout.investigate(run => prizes(edit run, 0.0 / 0.0))`.
- Right answer: a finding that Ann and Bo traded places, as it gives when `mean` is 0.0. Replaying that swap turns `Map { "Ann": $1,500, "Bo": $1,200 }` into `Map { "Bo": $1,500, "Ann": $1,200 }`. README.md says that only a change which doesn't show in print is missed, and this one shows.
- What it did: `:steady`, with "s" listed as varied.

**2. Beside a NaN, a test that relies on nothing unpromised is reported.**

```stet
data Screen { inches: Int }
Screen is Shown { fn text(self) -> Text { "{@inches}\"" } }

fn stock(edit run: Run, mean: F64) -> (F64, Map<Int, Screen>) {
  (mean, Map.of(run.listing("s", [13, 15]), n => (n, Screen { inches: n })))
}
```

- Input: `shakeout.investigate(run => stock(edit run, 0.0 / 0.0))`.
- Right answer: steady, as it is when `mean` is 0.0. The Maps are equal. README.md says that the order of a Map's entries doesn't count, and rule 7 of NOTES.md says that such a test is never reported.
- What it did: a finding that 13 and 15 traded places, from `(NaN, Map { 13: 13", 15: 15" })` to `(NaN, Map { 15: 15", 13: 13" })`.

### For the owner to decide
I don't count these as bugs, but each could hurt a user. All but the first follow from what README.md or NOTES.md says.

- **A retry loop hangs the search, with no report.** `while run.choose("server", ["up", "down"]) != "up" {}` ends at once conventionally. But the first varied run picks the last candidate every time, which is legal. It had used 1.3 GB when I stopped it after 2 s. README.md warns of panics, and not of this.
- **Accepting one stable listing can hide another collection's accident.** Return the stable listings of `[12, 13]` and then `[21, 31]` at "map", with call 1 accepted. That's steady, with no varied sites, though `[21, 32]` gives a finding at call 2. The edges `[(1, 2), (3, 4)]` and their reverses are hidden in the same way. The ticket says that the site's other calls are still searched.
- **Accepting a harmless listing hides an accident in an earlier one.** Return a stable listing of `[1, 2]`, and the sum of a second one, with only call 2 accepted. That's steady. This is the open question in NOTES.md.
- **Relying on two stable listings to agree can go unreported.** I saw that for two maps that have the same keys at one site, as when one helper lists them all, and for a collection that changes and then changes back. A real hash map needn't agree in either case.
- **A dependency order at the default limit narrows slowly, and sometimes not far.** With 1,000 tasks that each need up to 8 earlier ones, it took 47 s in an optimized build to name two neighbors. Or sort 1 to 1,000 by `a < b and (a * 7919 + b * 104729 + a * b * 31) % 1009 < 20`, and return whichever of 333 and 338 is first. That was cut short after 14 s with 239 swaps, though trading just those two reproduces it.
- **Identifiers never get past an i32.** A test that returns whether its identifier fits in one is steady, though README.md's table gives "any positive number" as the other answers. Only NOTES.md has the limit.

## 2027-01-08, at 49ddcda
I looked where the review above didn't, and found three more bugs. The code hasn't changed since then, so its two are still open.

### What I tried
All but the last were from a separate project that imports the package. Times are for an optimized build.
- Keys that read the clock or draw a random number, identifiers that a test takes and never uses, and a false promise beside a long sort. Those gave the bugs below.
- Narrowing everyday accidents, in paging, a first page, grouping neighbors and identifiers that collide, with up to 200,000 items. Each took under a second, and ended at one swap wherever one would do.
- 3,000 lists that already obeyed a dependency order. The conventional sort left each as it was.
- One search inside another, four surveys at once in tasks, and 100,000 searches of a result that changes at random. None went wrong.
- README.md's way of printing a survey from a test, with 20 findings, and with results of 50 KB. Run by itself, each test showed its whole list to accept.
- The tests in tests/, built as JavaScript. They passed.

### Bugs
**1. `min_by` and `max_by` can return none for a list that has items.**

```stet
fn least_loaded(edit run: Run) -> Int? {
  var jitter = random.new(1)
  run.min_by("server", [10, 20, 30], load => F64(load) + jitter.float())
}
```

- Input: call it with a `Run.conventional()`.
- Right answer: 10, as std's `min_by` gives with that key. The jitter is below 1, so 10 is always the best. README.md promises "the first of the best", says that a choice is none only if there are no candidates, and puts no condition on a key.
- What it did: returned none. `shakeout.check(run => least_loaded(edit run) else -1)` passes, with -1.

A key that reads the real clock does it too. With 100 jobs queued a second apart, `run.max_by("oldest", jobs, job => Clock.now() - job.queued)` was none in all of 1,000 conventional calls from a `main`. With 3 jobs it was none in 99 of them. std's `max_by` found the oldest every time.

**2. A site is blamed for identifiers that the test throws away.**

```stet
fn is_order_first(edit run: Run) -> Bool {
  for _ in 0..5 { _ = run.fresh_id("log") }
  run.fresh_id("order") < run.fresh_id("payment")
}
```

- Input: `shakeout.survey(is_order_first)`.
- Right answer: one finding, and `["order"]` to accept, as it gives with one log identifier. The test has one accident, and nothing that's done with the log's identifiers needs fixing. SPEC.md says that the package pinpoints the behavior that a test depends on.
- What it did: gave two findings, and `["log", "order"]` to accept, which would hide any real accident that "log" gains. The first finding's only cause is "At log, call 5: identifier 7 was given in place of 5". It does replay, but what changes the result is that "payment" gets 5, and the report never names "payment". NOTES.md says that identifiers trade places, but not that only the bystander may be named.

With `accepted: ["order"]`, `investigate` gives that same finding, so the accepted accident comes back as a new one at "log". Over seeds 0 to 199, the survey blamed "log" 34 times with 1 log identifier, 109 times with 5, and 193 times with 100.

**3. One NaN in a sort of three items makes a check take over nine minutes.**

```stet
fn totals(edit run: Run, middle: F64) -> (List<F64>, Int) {
  scores = run.sorted_with("scores", [1.0, middle, 2.0], (a, b) => a < b, promises_weak_order: true)
  rows = List.filled_by(200_000, n => n)
  sorted = run.sorted_with("rows", rows, (a, b) => a % 2 < b % 2, promises_weak_order: true)
  (scores.filter(score => not score.is_nan()), sorted.sum())
}
```

- Input: `shakeout.check(run => totals(edit run, 0.0 / 0.0))`.
- Right answer: steady, in about a second. It takes 0.2 s when `middle` is 1.5. The NaN makes the promise at "scores" false, which NOTES.md says can double the runs. But the promise at "rows" is true, and README.md says that such a list gets a fast sort at any length.
- What it did: was steady after 561 s, with nothing to point to "scores". With 20,000 rows it took 5 s.

### For the owner to decide
I don't count these as bugs, but each could hurt a user.

- **A survey panics on an accident that's accepted.** Return `names[run.fresh_id("legacy")]` from a list of three names, with "legacy" accepted. `check` passes. `survey` with the same options stops with an index out of range, and reports nothing. It has to vary a name to see whether it's needless, but rule 9 of NOTES.md says that an accepted site is never varied, and no option skips that step.
- **A list that's indexed by identifiers takes gigabytes.** Take one identifier, call `rows.grow_to(id + 1, -1)`, and store a number at `rows[id]`. Searching that used 8.4 GB and 7 s, and ended steady. README.md doesn't say how large identifiers get.
- **The default search often misses a small accident.** README.md does say that steady isn't proof, but these odds are worse than a user might guess. Both are over seeds 0 to 199.
  - Sort 0 to 20 by `b < 20 and b == a + 1`, which has just 21 legal orders, and return whether 20 is at position 18. That was steady 154 times. If the orders were equally likely, it would be once or twice.
  - Take an identifier, and return whether the next one is 1, as when a fixture has that number. That was steady 138 times, and 191 times with 20 identifiers before it.
- **A result that changes in a slow cycle can be blamed on a site.** List `[1, 2]` and ignore the answer. Keep a count of hours from 0, which each run adds one to, and return whether it's before noon. Of seeds 0 to 9, 4 and 6 gave a finding that 1 and 2 traded places. README.md asks for fresh state, but also says that no site is blamed for a result that changes by itself.
