// This file is only here for its proofs. A generic function's claims are proved for the types and
// closures that it's called with, so these functions call each one as a user would. A law about
// several calls is a function that makes them.
import ./run { Run }

pub data Player { name: Text, score: u32 }

pub fn list_players(edit run: Run, site: Str, players: [Player]) -> List<Player> {
  claim is_permutation(result, players)

  run.listing(site, players)
}

pub fn list_stable(edit run: Run, site: Str, players: [Player]) -> List<Player> {
  claim is_permutation(result, players)

  run.stable_listing(site, players)
}

pub fn lowest_first(edit run: Run, site: Str, players: [Player]) -> List<Player> {
  claim is_permutation(result, players)
  claim every i in 1..result.size { result[i - 1].score <= result[i].score }

  run.sorted_by(site, players, player => player.score)
}

pub fn highest_first(edit run: Run, site: Str, players: [Player]) -> List<Player> {
  claim is_permutation(result, players)
  claim every i in 1..result.size { result[i - 1].score >= result[i].score }

  run.sorted_with(site, players, (a, b) => a.score > b.score)
}

pub fn any_player(edit run: Run, site: Str, players: [Player]) -> Player? {
  claim if result is some(chosen) { players.has(chosen) } else { players.is_empty() }

  run.choose(site, players)
}

pub fn loser(edit run: Run, site: Str, players: [Player]) -> Player? {
  claim if result is some(chosen) {
    players.has(chosen) and every player in players { chosen.score <= player.score }
  } else {
    players.is_empty()
  }

  run.min_by(site, players, player => player.score)
}

pub fn winner(edit run: Run, site: Str, players: [Player]) -> Player? {
  claim if result is some(chosen) {
    players.has(chosen) and every player in players { chosen.score >= player.score }
  } else {
    players.is_empty()
  }

  run.max_by(site, players, player => player.score)
}

pub type Kind =
  | listing
  | stable_listing
  | sorted_by
  | sorted_with
  | choose
  | min_by
  | max_by
  | fresh_id

// Any call that a test can make.
pub data Call { kind: Kind, site: Text, players: List<Player> }

inline fn make_call(edit run: Run, call: Call) {
  match call.kind {
    :listing => _ = list_players(edit run, call.site, call.players)
    :stable_listing => _ = list_stable(edit run, call.site, call.players)
    :sorted_by => _ = lowest_first(edit run, call.site, call.players)
    :sorted_with => _ = highest_first(edit run, call.site, call.players)
    :choose => _ = any_player(edit run, call.site, call.players)
    :min_by => _ = loser(edit run, call.site, call.players)
    :max_by => _ = winner(edit run, call.site, call.players)
    :fresh_id => _ = run.fresh_id(call.site)
  }
}

// Two identifiers from one run differ, whatever is asked between them.
pub fn two_ids(edit run: Run, site: Str, between: [Call], later_site: Str) -> (Int, Int) {
  claim result.0 != result.1

  first = run.fresh_id(site)
  for call in between {
    invariant not run.is_unused(first)

    make_call(edit run, call)
  }

  (first, run.fresh_id(later_site))
}

// An unchanged collection is listed in one order, whatever is asked between the two listings.
pub fn list_twice(edit run: Run, site: Str, players: [Player], between: [Call]) -> Bool {
  claim result

  first = run.stable_listing(site, players)
  spec after_first = run
  for call in between {
    invariant run.keeps_orders_of(after_first)

    make_call(edit run, call)
  }

  run.stable_listing(site, players) == first
}
