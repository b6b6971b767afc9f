# Notes

## Rules that must always hold
1. A listing has exactly the items that I gave it.
2. A sort has exactly my items. It's sorted, at any length, unless I made a false promise or my rule has a cycle. A choice is one of the tied candidates, and is none only if I gave no items, whatever my key does.
3. I never get the same fresh identifier twice in a run, whichever sites ask.
4. A collection that I declared stable keeps one order within a run, while it's unchanged.
5. With no variations, I get the conventional answers.
6. Each finding's variations reproduce the failure by themselves, with everything else conventional, in a survey too.
7. A test that relies only on what's promised is never reported.
8. Any legal order or choice can come up in a search, unless I made a false promise or my sort's rule has a cycle, or the run is past its limit of calls. But a stable collection keeps its old order after a change that only rearranges each item's printed characters, such as (1, 2) to (2, 1).
9. A site or a call that I accepted is never varied, listed as varied or named in a finding. Only a survey that looks for needless names varies an accepted site, to see if it's needed.
10. When I replay a finding, every site and call that I accepted gives its conventional answers. For an identifier, that means that the run's nth is n.
11. No two findings of a survey share a cause's site. They may share a bystander's.
12. If I accept just the list that a complete survey gave, my repeatable test is steady under otherwise equal options.
13. A fully narrowed finding never blames a site for identifiers that my test doesn't use.

## Other rules
### Answers
- Each site counts its own calls, from 1. A call counts there, and toward the run's limit of calls, even if it has no items, is accepted or repeats a stable listing.
- A stable collection is its site and its items in their given order, and only its first listing can be varied. So the same items at another site, or given in another order, are another collection, and one that changes and then changes back gets its earlier order again.
- A stable collection's items are known by the characters that each prints, in any order, so equal Sets are one item. If a type has its own `equals`, equal values have to print the same characters.
- A Run keeps a small record of each different stable collection that it has listed, and every swap that it has made, until it's dropped.
- `min_by` and `max_by` read each key once, and judge by those readings. `sorted_by` sorts by one reading, and finds ties by another. That only shows if a key changes.
- Keys that are or hold a NaN sort last and tie with each other, and one is chosen only if every key is such.
- In `sorted_with`, two items tie if the comparison says the same both ways. If it has a cycle, no order is sorted, and only ties are varied.
- A list that's too long is refused before any of its items are compared. That stops a whole search, even if only a varied run gets such a list. The panic shows the site, the size and the limit, but only in a test or a development build.
- No variation that unsorts a list is reported or replayed, even if its promise is false.
- If a change turns out to come from such a variation, the search starts again, with new `runs` and `max_narrowing_runs`. It then compares the overturned pairs in every promised sort of up to 256 items, or up to at most twice that list's size. Longer sorts stay fast, and each longer false promise can make it start again too.

### Variations and replays
- A variation is made whole or not at all. If its swaps would leave the answer illegal, the answer stays conventional.
- A swap's positions count from 0 in the conventional answer: the listing, the sorted list, the tied candidates, or the queue of unused identifiers.
- A varied identifier trades places with a later one, so a later call can get its number, even past the limit of calls.
- A variation prints as code, in which a site's name has an escape for anything that isn't printable ASCII.
- A replay has no limit of calls. If the test fails in it, that failure is passed on, even if a variation went unused.
- A replay compares each pair that a variation of `sorted_with` overturns, however long the list is. So it's slow for a large finding that was cut short.

### Findings
- Any result that differs from the conventional one counts as the failure. So narrowing may end at another wrong result than the first one seen. `check` and `investigate` report one accident at a time.
- Two results that hold a NaN are compared by their print, apart from the order of a Map's or a Set's entries. If what those hold prints its own commas, quotes or brackets, a change can be missed, or a sound test reported in spite of rule 7. The owner has settled for that.
- A finding is repeated ten times with its variations and ten times without, so a result that changes at random is mistaken for one less than one time in a million.
- A finding that reached `max_narrowing_runs` says so. It still reproduces, but may have more variations than it needs, and it blames each varied call.
- A varied identifier is a bystander if the test goes the same way when that call gets a spare number instead, the next one past all of the run's. That's tried with the later call getting its own number, the one passed on, and another spare. If the test can tell in any of those, the earlier call is blamed. Either way, it's the earlier call that's in the variations to replay.
- Telling a bystander takes up to five more runs for each identifier that's passed on. They count toward no limit, and have no limit of calls.

### Accepted sites and calls
- Names match exactly. A repeated or unreached site or call is harmless, and so is a call at a site that's accepted whole. A site is still listed as varied if one of its other calls was.
- An accepted call's number means whichever call has it in the run at hand, even a varied run that makes more or fewer calls. A number below 1 is refused, by a panic.
- Accepting a site or a call doesn't change the random numbers that a seed gives the others, so long as the test makes the same calls.
- A run is spoiled, and no grounds for a finding, if it gives an accepted call's identifier to another call, or varies a stable collection that an accepted call then lists. The accepted call gets an earlier number that's still unused, or the varied order. So accepting any listing of a stable collection accepts them all.
- A spoiled run is made again without the variations that could spoil it, and only the last try counts toward the varied sites. Those repeats come on top of `runs`, often making two to four times as many, but count toward `max_narrowing_runs`.
- If the identifiers' own values decide where many accepted ones fall, most runs keep only the jumps that go past them all. An accident that needs a short jump is then harder to find.

### Surveys
- A survey makes a whole search for each finding, one more to see if it's complete, and then one for each different accepted name. Each has its own `runs` and `max_narrowing_runs`, and keeps the accepted calls.
- Its findings are in the order that the conventional run first reaches one of their causes' sites. An incomplete survey has the findings that it came to first, which needn't be the ones that the test reaches first.
- An accepted name is needless if the test is steady without it, once the causes' sites are accepted and the earlier needless names are dropped. A survey that's incomplete, or doesn't look for them, has none. Looking doesn't change its findings, or whether it's complete.
- The list to accept has the other accepted names, and then the causes' sites, each once. One finding's sites are in the order of its `causes`, which has one for each variation. A report prints a repeated cause once.
- Only a failure in a survey's very first run is passed on. One in a later conventional run makes it unrepeatable.
