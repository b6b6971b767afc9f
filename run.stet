// The questions that a test can ask. Each answer starts as the conventional one, and then takes the
// swaps that the plan proposes, if they keep it legal.
import fnv
import ./ids { Ids }
import ./journal { Journal }
import ./order {
  has_cycle, is_in_order, is_weak_order, mend_order, overturn_only_ties, precedes, tie,
}
import ./plan { Question, follow }
import ./site_call { CallNumber }
import ./variation { Swap, with_swaps }

// One run of a test. It can't be copied, since two copies would each count the same calls.
pub unique type Run {
  journal: Journal,
  ids: Ids = Ids.new(),
  stable_orders: Map<Collection, StableOrder> = Map(),
}
  claim every collection, order in @stable_orders {
    if @journal.accepted.has_site(collection.site) { order.swaps.is_empty() }
  }

// The call that first listed a stable collection, and the swaps that it made.
type StableOrder { call: CallNumber, swaps: List<Swap> }

// A collection that was declared stable. Its items are known by a hash of how they print, since
// their type differs from site to site, and a run remembers every collection that it has listed. If
// two of one size are mistaken for each other, they share an order, which is legal.
type Collection { site: Text, size: Size, hash: u64 }

// Equal items can print their parts in different orders, as two Sets do. So the order of each
// item's bytes is left out.
fn Collection.new<T: Shown>(site: Str, items: [T]) -> Collection {
  var hash: u64 = 0
  for item in items {
    hash = fnv.hash_64(hash.le_bytes()[..] + "{item}".bytes.sorted())
  }

  Collection { site, size: items.size, hash }
}

// Returns a run whose answers are all conventional, for calling your code without any varying.
pub fn Run.conventional() -> Run { start(Journal(follow([]))) }

// Whether a run that has given out this many identifiers will only give conventional answers.
pub spec fn Run.is_conventional(self, id_count: Int) -> Bool {
  @journal.is_conventional()
    and @ids.is_conventional()
    and @ids.issued == id_count
    and every _, order in @stable_orders { order.swaps.is_empty() }
}

pub spec fn Run.accepts(self, site: Str) -> Bool { @journal.accepted.has_site(site) }

pub spec fn Run.accepts_call(self, site: Str, call: Int) -> Bool {
  @journal.accepts_call(site, call)
}

pub spec fn Run.call_count(self, site: Str) -> Int { @journal.counts.at(site) }

// Whether an accepted call has found its identifier given out, or its stable collection varied.
pub spec fn Run.is_spoiled(self) -> Bool { @journal.is_spoiled() }

pub spec fn Run.id_count(self) -> Int { @ids.issued }

// These two aren't methods, since the package's users can call all of those.
pub fn start(take journal: Journal) -> Run { Run { journal } }

pub fn finish(take run: Run) -> Journal { take run.journal }

// Lists the items of an unordered collection. The conventional order is the one they're given in.
// Each call may give another order, even for the same items.
pub fn Run.listing<T: Shown>(edit self, site: Str, take items: List<T>) -> List<T> {
  claim is_permutation(result, old items)

  var listed = take items
  @reorder_ties(site, edit listed, (_, _) => true)
  listed
}

// Like `listing`, for a collection whose contract promises one order while it's unchanged. The site
// names the collection, so use the same one wherever it's listed.
pub fn Run.stable_listing<T: Shown>(edit self, site: Str, take items: List<T>) -> List<T> {
  claim is_permutation(result, old items)

  collection = Collection(site, items)
  if @stable_orders.get(collection) is some(order) {
    @journal.record_repeat(site, order.call, is_varied: not order.swaps.is_empty())
  } else {
    swaps = @journal.ask(
      site,
      :order([items.size]),
      at => "{items[at]}",
      proposed => { proposed.all(swap => swap.second < items.size) },
    )

    @stable_orders[collection] = StableOrder { call: @journal.counts.latest, swaps }
  }

  with_swaps(items, @stable_orders[collection].swaps)
}

// Whether each stable collection that an earlier state of the run had listed still has that order.
pub spec fn Run.keeps_orders_of(self, earlier: Run) -> Bool {
  every collection, order in earlier.stable_orders { @stable_orders.get(collection) == order }
}

// Sorts items in ascending order of a key, as an unstable sort might. By convention, items with
// equal keys keep their order. Keys that hold a NaN go last, and tie with each other.
pub fn Run.sorted_by<T: Shown, K: Ordered>(
  edit self,
  site: Str,
  take items: List<T>,
  key: fn(T) -> K,
) -> List<T> {
  claim is_permutation(result, old items)
  claim if (old items).all(item => key(item) == key(item)) { result.is_sorted_by(key) }

  var sorted = take items
  sorted.sort_by(key)

  // Ties go by one reading of each key. By two, an item could link others that never tie.
  keys = sorted.map(key)
  swaps = @ask_about_ties(site, keys, keys_tie, at => "{sorted[at]}")
  spec conventional = sorted
  for swap in swaps {
    invariant if conventional.all(item => key(item) == key(item)) {
      every i in 0..sorted.size { key(sorted[i]) == key(conventional[i]) }
    }

    sorted.swap(swap.first, swap.second)
  }

  sorted
}

// Like `sorted_by`, but `before(a, b)` says whether a has to come before b.
//
// That can be any rule that has no cycle, since each pair is compared. That's slow for a long list,
// so it panics if there are more than `max_checked_size` items.
//
// With `promises_weak_order`, it's fast and has no limit. The promise is what any fast sort needs,
// a strict weak order or the `<=` form of one: if a ties with b and b with c, then a ties with c.
// "Divides" isn't one, and nor is `<` if there's a NaN. If the promise is false, the answer may be
// unsorted, but no variation that unsorts it is reported or replayed.
pub fn Run.sorted_with<T: Shown>(
  edit self,
  site: Str,
  take items: List<T>,
  before: fn(T, T) -> Bool,
  max_checked_size: Size = 1000,
  promises_weak_order: Bool = false,
) -> List<T> {
  claim is_permutation(result, old items)
  claim if is_weak_order(old items, before) { is_in_order(result, before) }
  claim if is_strict_weak_order(old items, before) { result.sorted(before) }
  claim if not promises_weak_order and not has_cycle(old items, before) {
    is_in_order(result, before)
  }

  claim promises_weak_order or result.size <= max_checked_size

  if promises_weak_order {
    if @journal.trust.covers(items.size) {
      @sorted_on_trust(site, items, before)
    } else {
      @sorted_in_doubt(site, items, before)
    }
  } else if items.size <= max_checked_size {
    @sorted_by_every_pair(site, items, before)
  } else {
    panic(
      "the sort at {site} has {items.size} items, over the limit of {max_checked_size}. Raise max_checked_size, or pass promises_weak_order: true if the comparison is a strict weak order"
    )
  }
}

// With a promise that's trusted, a swap only has to be between two items that tie.
inline fn Run.sorted_on_trust<T: Shown>(
  edit self,
  site: Str,
  take items: List<T>,
  before: fn(T, T) -> Bool,
) -> List<T> {
  var sorted = sorted_if_weak_order(items, before)
  spec conventional = sorted
  count = @journal.variations.size
  @reorder_ties(site, edit sorted, (a, b) => tie(a, b, before))
  if @journal.variations.size > count { @journal.record_trusted_sort(sorted.size) }
  prove if is_weak_order(conventional, before) and is_in_order(conventional, before) {
    is_in_order(sorted, before)
  }

  sorted
}

// With a promise that's in doubt, the plan is asked the same, but its swaps are checked in full.
inline fn Run.sorted_in_doubt<T: Shown>(
  edit self,
  site: Str,
  take items: List<T>,
  before: fn(T, T) -> Bool,
) -> List<T> {
  sorted = sorted_if_weak_order(items, before)
  sizes = group_sizes(sorted, (a, b) => tie(a, b, before))
  @with_ties_overturned(site, sorted, :order(sizes), before)
}

// With no promise, an item may tie with others beyond its run of tied neighbors, so the plan is
// told about each pair.
inline fn Run.sorted_by_every_pair<T: Shown>(
  edit self,
  site: Str,
  take items: List<T>,
  before: fn(T, T) -> Bool,
) -> List<T> {
  var sorted = sorted_if_weak_order(items, before)
  mend_order(edit sorted, before)
  stays_behind = List.filled_by(sorted.size, at => {
    sorted[..at].map(earlier => not tie(earlier, sorted[at], before))
  })

  @with_ties_overturned(site, sorted, :partial_order(stays_behind), before)
}

// A fast, stable sort, which may leave the items unsorted unless the comparison is a weak order.
inline fn sorted_if_weak_order<T>(take items: List<T>, before: fn(T, T) -> Bool) -> List<T> {
  claim if is_weak_order(old items, before) { is_in_order(result, before) }
  claim if is_weak_order(old items, before) { is_weak_order(result, before) }
  claim if is_strict_weak_order(old items, before) { keeps_ties(result, old items, before) }

  var sorted = take items
  sorted.sort_with((a, b) => precedes(a, b, before))
  sorted
}

// Makes the swaps that the plan proposes, unless they overturn a pair that doesn't tie.
inline fn Run.with_ties_overturned<T: Shown>(
  edit self,
  site: Str,
  take sorted: List<T>,
  question: Question,
  before: fn(T, T) -> Bool,
) -> List<T> {
  swaps = @journal.ask(
    site,
    question,
    at => "{sorted[at]}",
    swaps => overturn_only_ties(sorted, swaps, before),
  )

  with_swaps(sorted, swaps)
}

// Picks one of several equally good candidates, or returns none if there are none. The conventional
// pick is the first.
pub fn Run.choose<T: Copy + Shown>(edit self, site: Str, candidates: [T]) -> T? {
  claim (result is none) == candidates.is_empty()
  claim if result is some(chosen) {
    any candidate in candidates { identical(candidate, chosen) }
  }

  swaps = @journal.ask(
    site,
    :choice(candidates.size),
    at => "{candidates[at]}",
    swaps => {
      swaps is [Swap { first: 0, second }] and second < candidates.size
    },
  )

  candidates.get(moved_to_front(swaps))
}

// Picks one of the items that have the smallest key. The conventional pick is the first of them.
pub fn Run.min_by<T: Copy + Shown, K: Ordered>(
  edit self,
  site: Str,
  items: [T],
  key: fn(T) -> K,
) -> T? {
  @choose(site, places_of_best(items, key, (a, b) => a < b).map(at => items[at]))
}

// Picks one of the items that have the largest key. The conventional pick is the first of them.
pub fn Run.max_by<T: Copy + Shown, K: Ordered>(
  edit self,
  site: Str,
  items: [T],
  key: fn(T) -> K,
) -> T? {
  @choose(site, places_of_best(items, key, (a, b) => a > b).map(at => items[at]))
}

// Returns the positions of the items whose key no other beats. It reads each key once, since
// another reading may differ, as it does if the key reads the clock. Any key beats one that holds a
// NaN.
inline fn places_of_best<T, K: Ordered>(
  items: [T],
  key: fn(T) -> K,
  beats: fn(K, K) -> Bool,
) -> List<Size> {
  if items.is_empty() { return [] }
  var best = key(items[0]), places: List<Size> = [0]
  for at in 1..items.size {
    invariant every place in places { keys_tie(key(items[place]), best) }
    invariant if items.all(item => key(item) == key(item)) {
      (every i in 0..at { not beats(key(items[i]), best) })
        and every i in 0..places[0] { beats(best, key(items[i])) }
    }

    reading = key(items[at])
    if keys_tie(reading, best) {
      places.push(at)
    } else if reading == reading and (best != best or beats(reading, best)) {
      best = reading
      places.clear()
      places.push(at)
    }
  }

  places
}

// A key that holds a NaN doesn't even equal itself, but std ranks all such keys alike.
inline fn keys_tie<K: Ordered>(a: K, b: K) -> Bool { a == b or (a != a and b != b) }

// Returns a positive number that this run hasn't given out before, at any site. The conventional
// ones are 1, 2, 3 and so on.
pub fn Run.fresh_id(edit self, site: Str) -> Int {
  claim result >= 1 and (old self).is_unused(result) and not @is_unused(result)
  claim every id: Int {
    if @is_unused(id) { (old self).is_unused(id) }
  }

  swaps = @journal.ask(
    site,
    :identifier(@ids.issued),
    at => "{@ids.peek(at)}",
    swaps => { swaps is [Swap { first: 0, .. }] },
  )

  front = @ids.peek(0)
  id = @ids.issue(moved_to_front(swaps))
  @journal.record_id(site, id, front, @ids.issued)
  id
}

// Whether `fresh_id` could still return this identifier.
pub spec fn Run.is_unused(self, id: Int) -> Bool { @ids.is_unused(id) }

// Returns the swaps that the plan proposes, unless one of them is between items that don't tie.
inline fn Run.ask_about_ties<T>(
  edit self,
  site: Str,
  items: [T],
  are_tied: fn(T, T) -> Bool,
  label_at: fn(Size) -> Text,
) -> List<Swap> {
  @journal.ask(site, :order(group_sizes(items, are_tied)), label_at, swaps => swaps.all(swap => {
    swap.second < items.size and are_tied(items[swap.first], items[swap.second])
  }))
}

inline fn Run.reorder_ties<T: Shown>(
  edit self,
  site: Str,
  edit items: [T],
  are_tied: fn(T, T) -> Bool,
) {
  swaps = @ask_about_ties(site, items, are_tied, at => "{items[at]}")
  for swap in swaps {
    invariant is_permutation(items, old items)
    invariant if is_transitive(old items, are_tied) {
      every i in 0..items.size {
        identical(items[i], (old items)[i]) or are_tied(items[i], (old items)[i])
      }
    }

    items.swap(swap.first, swap.second)
  }
}

// Whether two items tie whenever they both tie with a third.
spec fn is_transitive<T: Exact>(items: [T], are_tied: fn(T, T) -> Bool) -> Bool {
  every a in items {
    every b in items {
      every c in items {
        if are_tied(a, b) and (are_tied(b, c) or are_tied(c, b)) {
          are_tied(a, c) and are_tied(c, a)
        }
      }
    }
  }
}

// Returns the size of each run of neighbors that tie.
fn group_sizes<T>(items: [T], are_tied: fn(T, T) -> Bool) -> List<Size> {
  var sizes = List<Size>(), start = 0
  for end in 1..=items.size {
    if end == items.size or not are_tied(items[end - 1], items[end]) {
      sizes.push(end - start)
      start = end
    }
  }

  sizes
}

// For an answer that's only the first item of a list, returns the position that it comes from.
fn moved_to_front(swaps: [Swap]) -> Size {
  if swaps is [swap] { swap.second } else { 0 }
}
