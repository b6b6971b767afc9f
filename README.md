# shakeout
A test can pass by accident, because a map happens to iterate in insertion order or a sort happens to be stable. This Stet package varies what a contract leaves unspecified, and pinpoints the unpromised behavior that a test depends on.

Add it with `stet add PATH/TO/shakeout local/shakeout`. Have your code ask a `Run` at each such moment, under a site name of your choosing, and pass `check` a function that returns the result.

```stet
import local/shakeout { Run }

fn shortest(edit run: Run, names: [Text]) -> Text {
  run.sorted_by("by size", names, name => name.size)[0]
}

test "Bo has the shortest name" {
  expect shakeout.check(run => shortest(edit run, ["Ann", "Bo", "Cy"])) == "Bo"
}
```

`check` runs the function with conventional answers, and then with other legal ones. If the result never changes, it returns it. Here it does change, so `check` restores all that it can, and fails with a `Finding`. The test runner shows its fields, and in a string it reads:

```text
The result depends on behavior that isn't promised.
  At by size, call 1: Bo and Cy traded places.
Conventionally, the test returned Bo.
With that varied, it returned Cy.
To replay it: [Variation { site: "by size", call: 1, swaps: [Swap { first: 0, second: 1 }] }]
```

Paste those variations into `replay` to debug that one run, with everything else conventional.

```stet
import local/shakeout { Swap, Variation }

test "Cy is just as short" {
  variations = [Variation { site: "by size", call: 1, swaps: [Swap { first: 0, second: 1 }] }]
  expect shakeout.replay(variations, run => shortest(edit run, ["Ann", "Bo", "Cy"])) == "Cy"
}
```

demo/main.stet is a whole program, which finds an accident, replays it and checks the fix.

## What to ask a Run
| Call | Conventional answer | Other answers |
|-|-|-|
| `listing(site, items)` | The given order | Any order, anew on each call |
| `stable_listing(site, items)` | The given order | Any order, but one for the same items at that site throughout a run |
| `sorted_by(site, items, key)`, `sorted_with(site, items, before)` | A stable sort | Ties in any order |
| `choose(site, candidates)` | The first, or none if it's empty | Any candidate |
| `min_by(site, items, key)`, `max_by(site, items, key)` | The first of the best | Any of the best |
| `fresh_id(site)` | 1, 2, 3 and so on | Any positive number that the run hasn't given out |

A stable listing's site names the collection, so use one name wherever it's listed. It's unchanged while it has the same items in the same given order. For a map, list its keys, since a changed value would count as a changed collection. Items are recognized by the characters that they print, in any order, so equal Sets count as one item. A change that only rearranges each item's printed characters, such as (1, 2) to (2, 1), therefore keeps the old order, and relying on that goes unreported. If your type has its own `equals`, equal values have to print the same characters.

`min_by` and `max_by` read each item's key once, and the best are judged by those readings. So a key may read the clock or add jitter.

Items, results and failures have to be `Shown`, so that a report can name them. To call your code with no varying, pass it a `Run.conventional()`.

**A report may name another call than the one that it varies.** A varied identifier trades places with a later one, so a later call can get its number. If that's all that matters, the later call is the *cause*, and the earlier is a *bystander*. The report gives the cause's site, call and number, as in "At payment, call 1: identifier 5 was given in place of 7", and the variations to replay still have the bystander. A finding whose narrowing was cut short just names the varied calls.

## Sorting by a comparison
In `sorted_with`, `before(a, b)` says whether a has to come before b, and two items tie if it says the same both ways, so `<=` works too. It can be any rule that has no cycle, such as "divides" or "is needed by", since every pair is compared.

**A list of over 1,000 items is refused,** by a panic, in every kind of run. In a test or a development build, the panic shows the site, the list's size and the limit. Stet leaves those values out in other builds. There are two ways on:
- Pass a larger `max_checked_size`, and every pair is still compared.
- Pass `promises_weak_order: true`, and a list of any length gets a fast sort, whatever `max_checked_size` is. You promise that the comparison is a strict weak order, or the `<=` form of one: if a ties with b and b with c, then a ties with c. Those two rules aren't one, and nor is `<` on floats that include a NaN. If the promise is false, the answer may be unsorted. It still has exactly its items, and no variation that unsorts it is reported or replayed.

Comparing every pair takes quadratic time and memory, in every run. These are rough times for a steady `check` of one sort of integers, with its 100 runs, in an optimized build. A test can take about twice as long, and a costlier comparison takes longer in proportion. Narrowing a finding can add up to `max_narrowing_runs` more runs.

| Items | By `<` | By "divides" |
|-|-|-|
| 100 | 1 ms | 5 ms |
| 1,000 | 75 ms | 0.5 s |
| 10,000 | 15 s | 1 minute |

With the promise, a check of 200,000 items takes about 0.4 s. A false promise can cost a search the fast sort for lists of about that size or less, but not for much longer ones. `sorted_by` needs no promise and has no limit.

## Running a test
| Call | What it does |
|-|-|
| `check(test)` | Returns the result, or fails with a `Finding` or `Unrepeatable`. |
| `investigate(test)` | Does the same work, and returns `:steady`, `:depends` or `:unrepeatable`. A steady verdict lists the sites that were really varied. |
| `survey(test)` | Returns a `Survey` of every accident that it can find, or fails with `Unrepeatable`. |
| `replay(variations, test)` | Runs the test once. It fails with `UnusedVariation` if one no longer fits. |

The first three can take `Options { runs: 100, seed: 0, max_narrowing_runs: 10_000, accepted: [], accepted_calls: [], max_findings: 20, looks_for_needless: true }` before the test. Those are the defaults. The first varied run reverses everything and the rest are random, so a steady verdict is evidence and not proof. `check` and `investigate` report one accident at a time.

**A search stops varying a run that goes on too long,** so that a loop which retries until it gets the conventional answer ends. Once the run has made twice as many calls as the conventional run, plus 10,000, counting all sites, none of its later calls is varied. Their answers are still legal, so a stable collection keeps the order that it was given, and identifiers stay unique. A loop that conventional answers don't end can still hang, such as one that waits for a varied stable listing to change. `replay` has no such limit.

Results are compared with `==`. One that holds a NaN doesn't equal itself, so two of those are compared as they print, apart from the order of a Map's or a Set's entries. Beside a NaN, a change that doesn't show in print is missed. And if what a Map or a Set holds prints its own commas, quotes or brackets, the comparison can go wrong either way: a change can be missed, or a sound test reported. So return something in place of the NaN, such as none.

The test is called many times, so it should start from fresh state. If its result changes by itself, and that's noticed, it's `Unrepeatable`. A finding is repeated ten times with its variations and ten times without, so a result that changes at random is mistaken for one less than one time in a million. A failure in a varied run counts as a changed result, and one in the conventional run is passed on. A panic or a false `expect` stops everything before it can be narrowed. So return what you'd assert on, and wrap a step that may panic in `tasks.isolated`, after calling `sim.allow_panics`.

## Adopting an old test
An old test may have several accidents, some in code that you can't change. Accept the ones that it has today, so that it guards against new ones, and then fix them one by one.

**1. Survey it.** A test that fails shows what it traced. From a `main`, use `Console.print`.

```stet
import local/shakeout { Options, Run }

fn request(edit run: Run) -> (Text, Int, Int) {
  headers = run.listing("headers", ["Host", "Accept"]).join(",")
  (headers, run.fresh_id("order"), run.listing("prices", [1, 2, 3]).sum())
}

test "the request has no accidents" {
  survey = shakeout.survey(request)
  _ = trace("{survey}")
  expect survey.findings.size == 0
}
```

```text
The survey has 2 findings, and is complete.

The result depends on behavior that isn't promised.
  At headers, call 1: Host and Accept traded places.
...

The result depends on behavior that isn't promised.
  At order, call 1: identifier 2 was given in place of 1.
...

To accept from now on: ["headers", "order"]
```

**2. Paste that list into `accepted`.** If the survey was complete, and your other options are the same, `check` now passes. It still varies every other site.

```stet
test "the request has no new accidents" {
  options = Options { accepted: ["headers", "order"] }
  expect shakeout.check(options, request) == ("Host,Accept", 1, 6)
}
```

**3. Fix one, and survey again with those options.** Once the headers are sorted, the survey ends with these lines. Paste the new list, and go on until it's empty.

```text
These names are needless: ["headers"]
To accept from now on: ["order"]
```

**Some accidents stay hidden until a fix,** even from a complete survey: a second accident at the same site, and one that needs an accepted site or the site of another finding's cause to vary too. So a fix may leave a name on the list, or add one. To see what a name hides, survey without it.

| A `Survey` has | Which is |
|-|-|
| `result` | The conventional result. |
| `findings` | At most `max_findings`, in the order that the conventional run first reaches one of their causes' sites. No two share a cause's site, but a bystander's is still searched, so they may share that. |
| `is_complete` | Whether a further search of the remaining sites was steady. If not, raise `max_findings`. |
| `needless` | Each accepted name that the test is steady without, once the causes' sites are accepted and the earlier needless names are dropped. A survey that's incomplete, or doesn't look for them, has none. |
| `to_accept` | Your other names, and then the sites of the findings' causes, each once. |

A survey makes a whole search for each finding, one more to see if it's complete, and then one for each accepted name. Each has its own `runs` and `max_narrowing_runs`.

**Looking for needless names varies your accepted sites,** since each is searched as if it weren't accepted. If an accepted accident makes your test panic or hang, pass `looks_for_needless: false`. Then none of them is varied, no name is needless, and `to_accept` keeps all of your names. The findings and `is_complete` are the same.

Accepted names match exactly, and a repeated or unreached one is harmless. An accepted site gives the conventional answer to whatever it's asked, so if it takes the run's nth identifier, that's n. The exception is a varied run that has already given n to another site. Identifiers stay unique, so your test sees another number, and shouldn't panic at it. That run is discarded, and made again without the jumps that could take an accepted site's number. With many accepted identifiers, expect two to four times as many runs. If the identifiers' own values decide where many accepted ones fall, most runs keep only the jumps that go past them all, so an accident that needs a short jump is harder to find.

## Accepting one call
If one helper lists all of your maps, accepting its site hides the accidents in every one. To accept just one call, copy its site and number from the report, as in "At map, call 1".

```stet
import local/shakeout { AcceptedCall, Options, Run }

fn summary(edit run: Run) -> (Text, Int) {
  (run.listing("map", ["Host", "Accept"]).join(","), run.listing("map", [1, 2, 3]).sum())
}

test "only the first map has an accident" {
  options = Options { accepted_calls: [AcceptedCall { site: "map", call: 1 }] }
  expect shakeout.check(options, summary) == ("Host,Accept", 6)
}
```

That call gets the conventional answer, and no finding names it. The site's other calls are still searched, and it's listed as varied if one of them was. Names match exactly. A repeated or unreached call is harmless, and so is one at a site that's accepted whole. A number below 1 is refused, by a panic.

**The numbers shift when an earlier call is added at that site,** or removed. You'd then be accepting another call, whose accidents are hidden, and the known one is reported under its new number. A number means whichever call has it in the run at hand, so that also happens in a varied run that makes more or fewer calls. If a call has no fixed number, give it a site of its own, and accept that.

- **If it takes an identifier,** the rules above for an accepted site's identifiers apply to it.
- **If it lists a stable collection,** it hides the accidents in all listings of that collection, since they share one order. A varied run may already have reordered the collection at an earlier call. The order is kept, so your test sees it at the accepted call too, and shouldn't panic at it. That run is discarded, and made again with the collection conventional. Expect about twice as many runs, or more if varying changes which calls are made.
- **A survey** keeps your accepted calls in all of its searches. It still sets each cause's whole site aside, and `needless` and `to_accept` have only sites. So keep your `accepted_calls` when you paste its list.

## What's proved
The proofs about items are for one record type, with an integer key and the comparisons in proved.stet. Other types, keys and comparisons are only tested, and that includes keys that are NaN. The proofs don't rule out a panic, or a call that never ends.

These hold whatever variations are searched for or replayed.
- A listing or a sort has exactly the items that it was given.
- `sorted_by` is sorted.
- Without the promise, every answer of `sorted_with` is sorted under any rule that has no cycle, and a list of over `max_checked_size` items gets no answer.
- With the promise, it's sorted at any length if its comparison is a strict weak order, or the `<=` form of one.
- A choice is one of the candidates, and is none only if there are none, even if a key changes at each reading. With a key that doesn't change, `min_by` and `max_by` pick an item with the smallest or largest.
- A fresh identifier is positive, and differs from every other one of its run.
- An unchanged collection's stable listings at one site agree, whatever is asked between them.

The conventional answers are the ones in the first table. For `sorted_with`, these rules about them are proved only of a comparison with `<`.
- A `Run.conventional()` gives them, whatever it was asked before.
- A site or call that a run accepts is never varied in it. It gets them too, whatever else its run varies, with two exceptions. Its identifier may already have been given out, or an accepted call may list a stable collection that an earlier call varied. Your test then sees another answer, and it's proved that the run is marked to be discarded.

It's also proved that each site numbers its own calls in order, whatever they ask for.

Findings aren't proved. Instead, `check`, `investigate` and `survey` check each one on every call, by running the test again:
- With everything else conventional, all of its variations are made, and the result changes.
- In that run, every accepted site and call gets its conventional answer.
- Without the variations, the result changes back.

The rest is only tested:
- that legal variations are made at all, since the proofs would allow refusing them, and that each legal order can come up. That's tried in full for short sorts, and for any three items of longer ones
- that a choice is among the best by one reading of a key that changes
- that `sorted_with` does answer a list that's within its limit or has the promise, and that a refusal comes at once and says why (test/refusal.sh)
- that the search finds a dependence, and that a finding needs each of its variations
- telling a cause from a bystander, so that a fully narrowed finding never blames identifiers that the test doesn't use
- telling whether a result changed, which both the search and the check of a finding rely on. Beside a NaN, that can go wrong either way, as "Running a test" says
- that `accepted` and `accepted_calls` reach each run and are matched exactly, that marked runs are discarded, and that the other sites and calls are still searched, even among many accepted identifiers and stable listings
- the rest of what a survey gives: the order and limit of its findings, whether it's complete, its needless names, that only looking for those varies an accepted site, and that a test is steady with its list
- that a stable collection can get another order once it changes, and keeps its order when its equal items print in different orders, as Sets do
- that a false promise in a short sort doesn't slow a long one
- that a search stops varying a run at its limit of calls
- that no site is blamed for a result that changes by itself
- that a test which relies only on what's promised isn't reported, even if it returns a NaN or falsely promises a weak order
- that a replay gives the answers that the reported run got, and that the line to replay and the list to accept compile when they're pasted (test/paste.sh)
- the wording of reports

The largest tests have 200,000 items and 50,000 calls. A varied run remembers every swap that it makes, so its memory grows with the total size of its answers.
