// A test of a small tournament passes, but only because of an accident. This finds the accident,
// replays it, and checks the fix.
import shakeout { Run }

data Player { name: Text, wins: Int }

const games_won_by: List<Text> = ["Ann", "Bo", "Cy", "Di", "Bo", "Ed", "Di", "Ann", "Di", "Bo"]

fn standings(edit run: Run) -> List<Player> {
  var wins = Map<Text, Int>()
  for name in games_won_by { wins.increment(name) }
  run.stable_listing("wins", wins.keys()).map(name => Player { name, wins: wins[name] })
}

fn champion(edit run: Run) -> Text {
  players = standings(edit run)
  run.sorted_by("ranking", players, player => -player.wins)[0].name
}

// Bo and Di both have three wins, so it takes a rule to choose between them.
fn fair_champion(edit run: Run) -> Text {
  players = standings(edit run)
  run.sorted_by("ranking", players, player => (-player.wins, player.name[..]))[0].name
}

fn main() {
  if shakeout.investigate(champion) is :depends(finding) {
    Console.print("{finding}")
    Console.print("Replayed, the champion is {shakeout.replay(finding.variations, champion)}.")
  }

  Console.print("With a rule for ties, it's always {shakeout.check(fair_champion)}.")
}
