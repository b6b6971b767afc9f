# Notes

## Rules that must always hold
1. A listing has exactly the items that I gave it.
2. A sort has exactly my items. It's sorted, at any length, unless I made a false promise or my rule has a cycle. A choice is one of the tied candidates, and is none only if I gave no items, whatever my key does.
3. I never get the same fresh identifier twice in a run, whichever sites ask.
4. A collection that I declared stable keeps one order within a run, while it's unchanged.
5. With no variations, I get the conventional answers.
6. Each finding's variations reproduce the failure by themselves, with everything else conventional, in a survey too.
7. A test that relies only on what's promised is never reported.
8. Any legal order or choice can come up in a search, unless I made a false promise or my sort's rule has a cycle, or the run is past its limit of calls. But a stable collection keeps its old order after a change that only rearranges each item's printed characters, such as (1, 2) to (2, 1).
9. A site or a call that I accepted is never varied, listed as varied or named in a finding. Only a survey that looks for needless names varies an accepted site, to see if it's needed.
10. When I replay a finding, every site and call that I accepted gives its conventional answers. For an identifier, that means that the run's nth is n.
11. No two findings of a survey share a cause's site. They may share a bystander's.
12. If I accept just the list that a complete survey gave, my repeatable test is steady under otherwise equal options.
13. A fully narrowed finding never blames a site for identifiers that my test doesn't use.

## Other rules
- A stable collection is its site and its items in their given order. So the same items at another site, or given in another order, are another collection, and one that changes and then changes back gets its earlier order again.
- Any result that differs from the conventional one counts as the failure. So narrowing may end at another wrong result than the first one seen.
- A Run keeps a small record of each different stable collection that it has listed, and every swap that it has made, until it's dropped.
- Each site counts its own calls, from 1. A call counts there, and toward the run's limit of calls, even if it has no items, is accepted or repeats a stable listing. Only a stable collection's first listing can be varied.
- A variation is made whole or not at all. If its swaps would leave the answer illegal, the answer stays conventional.
- A swap's positions count from 0 in the conventional answer: the listing, the sorted list, the tied candidates, or the queue of unused identifiers.
- A call past the limit of calls can still get an identifier that an earlier one traded away.
- A varied identifier is a bystander if the test goes the same way when that call gets a spare number instead, the next one past all of the run's. That's tried with the later call getting its own number, the one passed on, and another spare. If the test can tell in any of those, the earlier call is blamed.
- Telling a bystander takes up to five more runs for each identifier that's passed on. Like replays, they count toward no limit, and have no limit of calls.
- The search jumps at most 2^30 identifiers ahead, so they fit in an i32 in any run that asks for fewer than 2^30.
- Keys that are or hold a NaN sort last and tie with each other, and one is chosen only if every key is such.
- `sorted_by` sorts by one reading of each key, and finds ties by another. That only shows if a key changes.
- The owner has settled for comparing results by their print beside a NaN, though that can break rule 7, as README.md says.
- A finding that reached `max_narrowing_runs` says so. It still reproduces, but may have more variations than it needs, and it blames each varied call, even a bystander.
- If the test fails during a replay, that failure is passed on, even if a variation went unused.
- A variation prints as code, in which a site's name has an escape for anything that isn't printable ASCII.
- A list that's too long is refused before any of its items are compared. That stops a whole search, even if only a varied run gets such a list.
- If a comparison has a cycle, no order is sorted. The answer still has exactly its items, and only ties are varied.
- A replay compares each pair that a variation of `sorted_with` overturns, however long the list is. So it's slow for a large finding that was cut short.
- If a change turns out to come from unsorting a list whose promise is false, the search starts again, with new `runs` and `max_narrowing_runs`. It then compares those pairs in every promised sort of up to 256 items, or up to at most twice that list's size. Each longer false promise can make it start again too.
- A run is spoiled, and no grounds for a finding, if it gives an accepted call's identifier to another call, or varies a stable collection that an accepted call then lists. The accepted call gets an earlier number that's still unused, or the varied order.
- A spoiled run is made again without the variations that could spoil it, and only the last try counts toward the varied sites. Those repeats come on top of `runs`, but count toward `max_narrowing_runs`.
- Accepting a site or a call doesn't change the random numbers that a seed gives the others, so long as the test makes the same calls.
- Only a failure in a survey's very first run is passed on. One in a later conventional run makes it unrepeatable.
- An incomplete survey has the findings that it came to first, which needn't be the ones that the test reaches first.
- In the list to accept, one finding's sites are in the order of its `causes`, which has one for each variation. A report prints a repeated cause once.
