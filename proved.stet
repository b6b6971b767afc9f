// This file is only here for its proofs. A generic function's claims are proved for the types and
// closures that it's called with, so these functions call each one as a user would. A law about
// several calls is a function that makes them.
import ./order { has_cycle, is_stuck }
import ./run { Run }

pub data Player { name: Text, score: u32 }

// The optional arguments of `sorted_with`.
pub data Terms { max_checked_size: Size, promises_weak_order: Bool }

pub fn list_players(edit run: Run, site: Str, players: [Player]) -> List<Player> {
  claim is_permutation(result, players)

  run.listing(site, players)
}

pub fn list_stable(edit run: Run, site: Str, players: [Player]) -> List<Player> {
  claim is_permutation(result, players)

  run.stable_listing(site, players)
}

pub fn lowest_first(edit run: Run, site: Str, players: [Player]) -> List<Player> {
  claim is_permutation(result, players)
  claim every i in 1..result.size { result[i - 1].score <= result[i].score }

  run.sorted_by(site, players, player => player.score)
}

pub fn highest_first(edit run: Run, site: Str, players: [Player], terms: Terms) -> List<Player> {
  claim is_permutation(result, players)
  claim every i in 1..result.size { result[i - 1].score >= result[i].score }

  run.sorted_with(
    site,
    players,
    (a, b) => a.score > b.score,
    terms.max_checked_size,
    terms.promises_weak_order,
  )
}

pub fn lowest_first_or_equal(
  edit run: Run,
  site: Str,
  players: [Player],
  terms: Terms,
) -> List<Player> {
  claim is_permutation(result, players)
  claim every i in 1..result.size { result[i - 1].score <= result[i].score }

  run.sorted_with(
    site,
    players,
    (a, b) => a.score <= b.score,
    terms.max_checked_size,
    terms.promises_weak_order,
  )
}

// Only the pairs that are linked have an order. That can be any rule without a cycle, since such a
// rule can always be given scores that rise along its links.
pub fn linked_first(
  edit run: Run,
  site: Str,
  players: [Player],
  links: [(Player, Player)],
  max_checked_size: Size,
) -> List<Player> {
  claim is_permutation(result, players)
  claim every i in 0..result.size {
    every j in 0..i { not is_linked(result[i], result[j], links) }
  }

  proof has_no_cycle(players, links)
  run.sorted_with(site, players, (a, b) => is_linked(a, b, links), max_checked_size)
}

inline fn is_linked(a: Player, b: Player, links: [(Player, Player)]) -> Bool {
  a.score < b.score and links.has((a, b))
}

proof fn has_no_cycle(players: [Player], links: [(Player, Player)]) {
  claim not has_cycle(players, (a, b) => is_linked(a, b, links))

  prove every order: List<Player> {
    every start in 0..order.size { not is_stuck(order, start, (a, b) => is_linked(a, b, links)) }
  } by {
    lowest_is_free(order, start, links)
  }
}

proof fn lowest_is_free(order: [Player], start: Int, links: [(Player, Player)]) {
  require 0 <= start < order.size
  claim not is_stuck(order, start, (a, b) => is_linked(a, b, links))

  lowest = start + (order[start..].find_min_by(player => player.score) else 0)
  prove every j in start..order.size { order[lowest].score <= order[j].score }
}

pub fn any_player(edit run: Run, site: Str, players: [Player]) -> Player? {
  claim if result is some(chosen) { players.has(chosen) } else { players.is_empty() }

  run.choose(site, players)
}

pub fn loser(edit run: Run, site: Str, players: [Player]) -> Player? {
  claim if result is some(chosen) {
    players.has(chosen) and every player in players { chosen.score <= player.score }
  } else {
    players.is_empty()
  }

  run.min_by(site, players, player => player.score)
}

pub fn winner(edit run: Run, site: Str, players: [Player]) -> Player? {
  claim if result is some(chosen) {
    players.has(chosen) and every player in players { chosen.score >= player.score }
  } else {
    players.is_empty()
  }

  run.max_by(site, players, player => player.score)
}

// A key can give anything at each reading, as one that reads the clock does.
pub fn choices_by_changing_key(
  edit run: Run,
  site: Str,
  players: [Player],
  take readings: List<Int>,
) -> (Player?, Player?) {
  claim (result.0 is none) == players.is_empty() and (result.1 is none) == players.is_empty()
  claim if result.0 is some(least) { players.has(least) }
  claim if result.1 is some(most) { players.has(most) }

  var rest = take readings
  least = run.min_by(site, players, _ => rest.pop() else 0)
  (least, run.max_by(site, players, _ => rest.pop() else 0))
}

pub type Kind =
  | listing
  | stable_listing
  | sorted_by
  | sorted_with
  | choose
  | min_by
  | max_by
  | fresh_id

// Any call that a test can make.
pub data Call { kind: Kind, site: Text, players: List<Player>, terms: Terms }

inline fn make_call(edit run: Run, call: Call) {
  match call.kind {
    :listing => _ = list_players(edit run, call.site, call.players)
    :stable_listing => _ = list_stable(edit run, call.site, call.players)
    :sorted_by => _ = lowest_first(edit run, call.site, call.players)
    :sorted_with => _ = highest_first(edit run, call.site, call.players, call.terms)
    :choose => _ = any_player(edit run, call.site, call.players)
    :min_by => _ = loser(edit run, call.site, call.players)
    :max_by => _ = winner(edit run, call.site, call.players)
    :fresh_id => _ = run.fresh_id(call.site)
  }
}

// Two identifiers from one run differ, whatever is asked between them.
pub fn two_ids(edit run: Run, site: Str, between: [Call], later_site: Str) -> (Int, Int) {
  claim result.0 != result.1

  first = run.fresh_id(site)
  for call in between {
    invariant not run.is_unused(first)

    make_call(edit run, call)
  }

  (first, run.fresh_id(later_site))
}

// An unchanged collection is listed in one order, whatever is asked between the two listings.
pub fn list_twice(edit run: Run, site: Str, players: [Player], between: [Call]) -> Bool {
  claim result

  first = run.stable_listing(site, players)
  spec after_first = run
  for call in between {
    invariant run.keeps_orders_of(after_first)

    make_call(edit run, call)
  }

  run.stable_listing(site, players) == first
}

// A run with no variations that has already answered some calls.
fn conventional_after(earlier: [Call]) -> Run {
  claim result.is_conventional(earlier.count(call => call.kind == :fresh_id))

  var run = Run.conventional()
  for at, call in earlier {
    invariant run.is_conventional(earlier[..at].count(each => each.kind == :fresh_id))

    make_call(edit run, call)
  }

  run
}

// With no variations, listings are in the given order.
pub fn conventional_listing(
  earlier: [Call],
  site: Str,
  players: [Player],
  is_stable: Bool,
) -> List<Player> {
  claim result == players

  var run = conventional_after(earlier)
  if is_stable { run.stable_listing(site, players) } else { run.listing(site, players) }
}

// With no variations, sorts are stable.
pub fn conventional_sort(
  earlier: [Call],
  site: Str,
  players: [Player],
  has_key: Bool,
  terms: Terms,
) -> List<Player> {
  claim keeps_ties(result, players, (a, b) => a.score < b.score)

  var run = conventional_after(earlier)
  if has_key { return run.sorted_by(site, players, player => player.score) }
  run.sorted_with(
    site,
    players,
    (a, b) => a.score < b.score,
    terms.max_checked_size,
    terms.promises_weak_order,
  )
}

// With no variations, a choice is the first candidate, or the first of the best.
pub fn conventional_choices(
  earlier: [Call],
  site: Str,
  players: [Player],
) -> (Player?, Player?, Player?) {
  claim result.0 == players.first()
  claim result.1 == players.min_by(player => player.score)
  claim result.2 == players.max_by(player => player.score)

  var run = conventional_after(earlier)
  (
    run.choose(site, players),
    run.min_by(site, players, player => player.score),
    run.max_by(site, players, player => player.score),
  )
}

// With no variations, identifiers count up from 1.
pub fn conventional_id(earlier: [Call], site: Str) -> Int {
  claim result == earlier.count(call => call.kind == :fresh_id) + 1

  var run = conventional_after(earlier)
  run.fresh_id(site)
}

// Each site numbers its calls from 1, whatever they ask for.
pub fn numbered_calls(edit run: Run, calls: [Call], site: Str) {
  claim run.call_count(site) == (old run).call_count(site) + calls.count(call => call.site == site)

  for at, call in calls {
    invariant run.call_count(site)
      == (old run).call_count(site) + calls[..at].count(each => each.site == site)

    make_call(edit run, call)
  }
}

// Whether a site's next call is accepted, by itself or with the whole site.
spec fn is_next_accepted(run: Run, site: Str) -> Bool {
  run.accepts_call(site, run.call_count(site) + 1)
}

// An accepted call's listing is in the given order, whatever else the run varies.
pub fn accepted_call_listing(edit run: Run, site: Str, players: [Player]) -> List<Player> {
  claim if is_next_accepted(old run, site) { result == players }

  run.listing(site, players)
}

// So is its stable listing, or else the run ends up spoiled.
pub fn accepted_call_stable_listing(
  edit run: Run,
  site: Str,
  players: [Player],
  later: [Call],
) -> List<Player> {
  claim if is_next_accepted(old run, site) { result == players or run.is_spoiled() }

  listed = run.stable_listing(site, players)
  for call in later {
    // A run that's spoiled stays so.
    invariant if is_next_accepted(old run, site) { listed == players or run.is_spoiled() }

    make_call(edit run, call)
  }

  listed
}

// If its whole site is accepted, there's no such exception.
pub fn accepted_site_stable_listing(edit run: Run, site: Str, players: [Player]) -> List<Player> {
  claim if (old run).accepts(site) { result == players }

  run.stable_listing(site, players)
}

// An accepted call's sort is stable.
pub fn accepted_call_sort(
  edit run: Run,
  site: Str,
  players: [Player],
  has_key: Bool,
  terms: Terms,
) -> List<Player> {
  claim if is_next_accepted(old run, site) {
    keeps_ties(result, players, (a, b) => a.score < b.score)
  }

  if has_key { return run.sorted_by(site, players, player => player.score) }
  run.sorted_with(
    site,
    players,
    (a, b) => a.score < b.score,
    terms.max_checked_size,
    terms.promises_weak_order,
  )
}

// An accepted call's choice is the first candidate, or the first of the best.
pub fn accepted_call_choices(
  edit run: Run,
  site: Str,
  players: [Player],
) -> (Player?, Player?, Player?) {
  spec count = (old run).call_count(site)

  claim if (old run).accepts_call(site, count + 1) { result.0 == players.first() }
  claim if (old run).accepts_call(site, count + 2) {
    result.1 == players.min_by(player => player.score)
  }

  claim if (old run).accepts_call(site, count + 3) {
    result.2 == players.max_by(player => player.score)
  }

  (
    run.choose(site, players),
    run.min_by(site, players, player => player.score),
    run.max_by(site, players, player => player.score),
  )
}

// If an accepted call takes the run's nth identifier, that's n, or else the run ends up spoiled.
pub fn accepted_call_id(edit run: Run, site: Str, later: [Call]) -> Int {
  spec due = (old run).id_count() + 1

  claim if is_next_accepted(old run, site) { result == due or run.is_spoiled() }

  id = run.fresh_id(site)
  for call in later {
    invariant if is_next_accepted(old run, site) { id == due or run.is_spoiled() }

    make_call(edit run, call)
  }

  id
}

// A run counts each identifier that it gives out, and an accepted site stays accepted. So the law
// above holds of such a site after any earlier calls.
pub fn counted_ids(edit run: Run, calls: [Call], site: Str) {
  claim run.id_count() == (old run).id_count() + calls.count(call => call.kind == :fresh_id)
  claim run.accepts(site) == (old run).accepts(site)

  for at, call in calls {
    invariant run.id_count()
      == (old run).id_count() + calls[..at].count(each => each.kind == :fresh_id)

    make_call(edit run, call)
  }
}
