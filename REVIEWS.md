# Reviews

## 2027-01-07, at 9135858
I found two bugs. Both are narrow: they take a result that has a NaN, and a Map whose values print in their own way. I found none in accepted calls.

### What I tried
- 100,000 generated tests whose later calls depend on their earlier answers, with accepted calls and sites, and with narrowing sometimes cut short. Every answer was legal, and none was called unrepeatable. Every finding replayed, named no accepted call, and left those conventional. Every survey's list made its test steady. Four steady verdicts missed an accident that one swap shows, and 5,000 runs found all four.
- Keys that hold a NaN, the two zeros, extreme seeds and call numbers, and quotes, commas and brackets as Chars and Texts beside a NaN.
- Listings and promised sorts of 200,000 items, 2,000 sites, 2,000 accepted stable listings, and dependency orders of up to 1,000 items.
- Importing the package into a new project, and running and proving that.

### Bugs
**1. Beside a NaN, two amounts can change owners and the test is still called steady.**

```stet
data Dollars { n: Int }
Dollars is Shown { fn text(self) -> Text { "${@n.with_commas()}" } }

fn prizes(edit run: Run, mean: F64) -> (F64, Map<Text, Dollars>) {
  names = run.listing("s", ["Ann", "Bo"])
  (mean, Map.of_pairs([(names[0], Dollars { n: 1500 }), (names[1], Dollars { n: 1200 })]))
}
```

- Input: `shakeout.investigate(run => prizes(edit run, 0.0 / 0.0))`.
- Right answer: a finding that Ann and Bo traded places, as it gives when `mean` is 0.0. Replaying that swap turns `Map { "Ann": $1,500, "Bo": $1,200 }` into `Map { "Bo": $1,500, "Ann": $1,200 }`. README.md says that only a change which doesn't show in print is missed, and this one shows.
- What it did: `:steady`, with "s" listed as varied.

**2. Beside a NaN, a test that relies on nothing unpromised is reported.**

```stet
data Screen { inches: Int }
Screen is Shown { fn text(self) -> Text { "{@inches}\"" } }

fn stock(edit run: Run, mean: F64) -> (F64, Map<Int, Screen>) {
  (mean, Map.of(run.listing("s", [13, 15]), n => (n, Screen { inches: n })))
}
```

- Input: `shakeout.investigate(run => stock(edit run, 0.0 / 0.0))`.
- Right answer: steady, as it is when `mean` is 0.0. The Maps are equal. README.md says that the order of a Map's entries doesn't count, and rule 7 of NOTES.md says that such a test is never reported.
- What it did: a finding that 13 and 15 traded places, from `(NaN, Map { 13: 13", 15: 15" })` to `(NaN, Map { 15: 15", 13: 13" })`.

### For the owner to decide
I don't count these as bugs, but each could hurt a user. All but the first follow from what README.md or NOTES.md says.

- **A retry loop hangs the search, with no report.** `while run.choose("server", ["up", "down"]) != "up" {}` ends at once conventionally. But the first varied run picks the last candidate every time, which is legal. It had used 1.3 GB when I stopped it after 2 s. README.md warns of panics, and not of this.
- **Accepting one stable listing can hide another collection's accident.** Return the stable listings of `[12, 13]` and then `[21, 31]` at "map", with call 1 accepted. That's steady, with no varied sites, though `[21, 32]` gives a finding at call 2. The edges `[(1, 2), (3, 4)]` and their reverses are hidden in the same way. The ticket says that the site's other calls are still searched.
- **Accepting a harmless listing hides an accident in an earlier one.** Return a stable listing of `[1, 2]`, and the sum of a second one, with only call 2 accepted. That's steady. This is the open question in NOTES.md.
- **Relying on two stable listings to agree can go unreported.** I saw that for two maps that have the same keys at one site, as when one helper lists them all, and for a collection that changes and then changes back. A real hash map needn't agree in either case.
- **A dependency order at the default limit narrows slowly, and sometimes not far.** With 1,000 tasks that each need up to 8 earlier ones, it took 47 s in an optimized build to name two neighbors. Or sort 1 to 1,000 by `a < b and (a * 7919 + b * 104729 + a * b * 31) % 1009 < 20`, and return whichever of 333 and 338 is first. That was cut short after 14 s with 239 swaps, though trading just those two reproduces it.
- **Identifiers never get past an i32.** A test that returns whether its identifier fits in one is steady, though README.md's table gives "any positive number" as the other answers. Only NOTES.md has the limit.
