// What counts as an unchanged collection, when equal items can print differently.
import shakeout { Run, check }

data Team { name: Text, members: Set<Int> }

fn teams(edit run: Run) -> List<Team> {
  run.stable_listing("teams", ["red", "blue"].map(name => {
    Team { name, members: Set.of(run.listing("members", [1, 2, 3])) }
  }))
}

test "a collection is unchanged if a Set in it was only filled in another order" {
  expect check(run => teams(edit run) == teams(edit run))
}
