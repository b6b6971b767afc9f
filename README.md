# shakeout
A test can pass by accident, because a map happens to iterate in insertion order or a sort happens to be stable. This Stet package varies what a contract leaves unspecified, and pinpoints the unpromised behavior that a test depends on.

Your code asks a `Run` for each such order or choice, at a *site* that you name. The package first runs your test with the conventional answers, and then with other legal ones. If the result changes, it narrows the cause, often to two items that traded places.

## An example
Add the package to your project with `stet add PATH/TO/shakeout local/shakeout`, and save this as src/main.stet.

```stet
import local/shakeout { Run }

// Bo and Cy tie, so this only returns Bo if the sort is stable.
fn shortest_name(edit run: Run) -> Text {
  names: List<Text> = ["Ann", "Bo", "Cy"]
  run.sorted_by("by size", names, name => name.size)[0]
}

fn main() {
  match shakeout.investigate(shortest_name) {
    :steady(steady) => Console.print("It's always {steady.result}.")
    :depends(finding) => Console.print("{finding}")
    :unrepeatable => Console.print("The result changes by itself.")
  }
}
```

Running it prints a *finding*.

```console
$ stet run src/main.stet
The result depends on behavior that isn't promised.
  At by size, call 1: Bo and Cy traded places.
Conventionally, the test returned Bo.
With that varied, it returned Cy.
To replay it: [Variation { site: "by size", call: 1, swaps: [Swap { first: 0, second: 1 }] }]
```

In a test, write `expect shakeout.check(shortest_name) == "Bo"`, which fails with that finding until you give the sort a rule for ties. To debug that one run, import `Swap` and `Variation` too, and paste the last line's list into `shakeout.replay`. demo/main.stet finds an accident, replays it and checks the fix.

## What to ask a Run
| Call | Conventional answer | Other answers |
|-|-|-|
| `listing(site, items)` | The given order | Any order, anew on each call |
| `stable_listing(site, items)` | The given order | Any order, but one for the same items at that site throughout a run |
| `sorted_by(site, items, key)`, `sorted_with(site, items, before)` | A stable sort | Ties in any order |
| `choose(site, candidates)` | The first, or none if it's empty | Any candidate |
| `min_by(site, items, key)`, `max_by(site, items, key)` | The first of the best | Any of the best |
| `fresh_id(site)` | 1, 2, 3 and so on | A positive number that the run hasn't given out |

A stable listing's site names the collection, so use one name wherever it's listed. For a map, list its keys. In `sorted_with`, `before(a, b)` says whether a has to come before b, and it can be any rule that has no cycle, such as `<`, `<=` or "is needed by".

Items, results and failures have to be `Shown`, so that a report can name them. To call your code with no varying, pass it a `Run.conventional()`.

## Running a test
| Call | What it does |
|-|-|
| `check(test)` | It returns the result, or fails with a `Finding` or `Unrepeatable`. |
| `investigate(test)` | It returns a verdict, as in the example. A steady one lists the sites that were really varied. |
| `survey(test)` | It returns every accident that it can find, or fails with `Unrepeatable`. |
| `replay(variations, test)` | It runs the test once, and fails with `UnusedVariation` if one no longer fits. |

The test is called many times, so it should start from fresh state, and return what you'd assert on. Results are compared with `==`. A failure in a varied run counts as a change, and one in the conventional run is passed on.

The first three calls can take `Options` before the test, as in `check(Options { runs: 1000 }, test)`.

| Option | Default | What it sets |
|-|-|-|
| `runs` | 100 | How many varied runs a search makes |
| `seed` | 0 | Which random runs those are |
| `max_narrowing_runs` | 10,000 | How many more runs may narrow a finding before it's cut short |
| `accepted` | `[]` | The sites to leave conventional |
| `accepted_calls` | `[]` | The single calls to leave conventional |
| `max_findings` | 20 | How many findings a survey stops at |
| `looks_for_needless` | true | Whether a survey varies each accepted site, to see if you still need it |

## Adopting an old test
An old test may have several accidents. Accept the ones that it has today, so that it guards against new ones, and then fix them one by one.

1. Print `shakeout.survey(test)`, with `trace` in a test or `Console.print` in a `main`. It ends with a line such as `To accept from now on: ["headers", "order"]`.
2. Paste that list into `accepted`. If the survey says that it's complete, and your other options are the same, `check` now passes.
3. Fix an accident, and survey again with those options. The survey says which names are now needless, and gives a new list.

Accepting a site hides the accidents in all of its calls. To accept just one, copy its site and number from the report, as in `accepted_calls: [AcceptedCall { site: "map", call: 1 }]`. A survey's list has only sites, so keep your accepted calls when you paste it.

## Limits
NOTES.md has the finer rules behind these.

**A steady verdict is evidence, and not proof.**
- The first varied run reverses everything, and the rest are random. The default search can miss a small accident, and a dependency sort's legal orders aren't equally likely.
- Identifiers jump by up to 2^30. A list that's indexed by one can take gigabytes, and relying on their fitting an i32 isn't reported.
- Stable listings at one site whose items print the same characters, such as 12, 13 and 21, 31, are one collection. So relying on two such maps to agree isn't reported, and accepting one hides the other.
- Even a complete survey leaves out a second accident at one site, and one that needs an accepted or blamed site to vary too. Those can show up after a fix.
- A search stops varying a run after twice as many calls as the conventional run made, plus 10,000, so that a retry loop ends. A loop that conventional answers don't end can still hang.

**A report can mislead.**
- A result that changes by itself is `Unrepeatable` if that's noticed, but one that changes in a slow cycle can be blamed on a site.
- Raise `max_narrowing_runs` along with `runs`. At 6,000 runs, a finding that needs two sites was cut short, and such a finding can put a bystander's site on the list to accept. A *bystander* is a call whose varied identifier only matters because a later call got its number. A fully narrowed finding blames that later call.
- Results that hold a NaN are compared as they print, which can miss a change or report a sound test. Return something else in place of the NaN, such as none.
- A call's number shifts when an earlier call at its site is added or removed, so you may be accepting another call than you meant. If a call has no fixed number, give it a site of its own.

**Some tests are stopped, or are slow.**
- A panic or a false `expect` stops a search before it can narrow anything. Wrap a step that may panic in `tasks.isolated`, after calling `sim.allow_panics`. If an accepted accident makes a survey panic or hang, pass `looks_for_needless: false`.
- An accepted site or call may find that an earlier call has taken its identifier, or varied its stable collection. That run is discarded and made again, but your test sees the other answer, and shouldn't panic at it.
- `sorted_with` compares every pair, so it panics at a list of over 1,000 items. You can pass a larger `max_checked_size`, but a check of 10,000 items can take a minute.
- With `promises_weak_order: true`, `sorted_with` is fast at any length. You promise that if a ties with b and b with c, then a ties with c, which isn't so of "is needed by", or of `<` with a NaN. If the promise is false, the answer may be unsorted.
- Narrowing a dependency order of 1,000 items can take many seconds, and be cut short.
- A varied run's memory grows with the total size of its answers. The largest tests have 200,000 items and 50,000 calls.

## What's proved, and what's only tested
These rules are proved, whatever variations are searched for or replayed.
- A listing or a sort has exactly the items that it was given.
- `sorted_by` is sorted. So is `sorted_with`, if its promise is true, or if it has no promise and its rule has no cycle. Without the promise, a list that's over the limit gets no answer.
- A choice is one of the candidates, and is none only if there are none. If their key doesn't change, `min_by` and `max_by` pick one of the best.
- A fresh identifier is positive, and differs from every other one of its run.
- An unchanged collection's stable listings at one site agree.
- Each site numbers its own calls in order.
- A `Run.conventional()` gives the conventional answers. So does a site or a call that a run accepts, except that if an earlier call took its identifier or varied its stable collection, the run is marked to be discarded. For `sorted_with`, these two rules are proved only of a comparison with `<`.

The proofs about items are for one record type, with an integer key and the comparisons in proved.stet. Other types, keys and comparisons are only tested. The proofs don't rule out a panic, or a call that never ends.

Findings aren't proved, but each one is checked before it's reported, by running the test again. Its variations have to change the result, with everything else conventional, and the result has to change back without them.

Everything else is only tested, including these rules.
- Legal variations are really made, and each legal order can come up. The proofs would allow refusing them all.
- A search notices a changed result, narrows it to the variations that it needs, and tells a cause from a bystander.
- A test that relies only on what's promised isn't reported, even if it falsely promises a weak order. Nor is one whose result changes at random.
- The names that you accept reach each run and match exactly, marked runs are discarded, and the other calls are still searched.
- A survey gives the right findings and needless names, and a test is steady with its list.
- A search stops varying a run at its limit of calls, and `sorted_with` does answer a list that it shouldn't refuse.
- A replay gives the answers that the reported run got, and the lists that a report prints compile when they're pasted.

To check the package itself, run `stet prove --thorough` and `stet test --thorough --scripts`.
