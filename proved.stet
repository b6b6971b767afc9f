// This file is only here for its proofs. A generic function's claims are proved for the types and
// closures that it's called with, so these functions call each one as a user would.
import ./run { Run }

pub data Player { name: Text, score: u32 }

pub fn list_players(edit run: Run, site: Str, players: [Player]) -> List<Player> {
  claim is_permutation(result, players)

  run.listing(site, players)
}

pub fn lowest_first(edit run: Run, site: Str, players: [Player]) -> List<Player> {
  claim is_permutation(result, players)
  claim every i in 1..result.size { result[i - 1].score <= result[i].score }

  run.sorted_by(site, players, player => player.score)
}

pub fn highest_first(edit run: Run, site: Str, players: [Player]) -> List<Player> {
  claim is_permutation(result, players)
  claim every i in 1..result.size { result[i - 1].score >= result[i].score }

  run.sorted_with(site, players, (a, b) => a.score > b.score)
}

pub fn any_player(edit run: Run, site: Str, players: [Player]) -> Player? {
  claim if result is some(chosen) { players.has(chosen) } else { players.is_empty() }

  run.choose(site, players)
}

pub fn loser(edit run: Run, site: Str, players: [Player]) -> Player? {
  claim if result is some(chosen) {
    players.has(chosen) and every player in players { chosen.score <= player.score }
  } else {
    players.is_empty()
  }

  run.min_by(site, players, player => player.score)
}

pub fn winner(edit run: Run, site: Str, players: [Player]) -> Player? {
  claim if result is some(chosen) {
    players.has(chosen) and every player in players { chosen.score >= player.score }
  } else {
    players.is_empty()
  }

  run.max_by(site, players, player => player.score)
}
