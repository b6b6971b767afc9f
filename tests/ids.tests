import shakeout { Run, UnusedVariation, replay }
import ./helpers { trade }

fn four_ids(edit run: Run) -> List<Int> {
  ["user", "order", "user", "order"].map(site => run.fresh_id(site))
}

test "conventional identifiers count up from 1, across all sites" {
  expect replay([], four_ids) == [1, 2, 3, 4]
}

test "two identifiers can trade places, and leave the others alone" {
  expect replay([trade("user", 0, 2)], four_ids) == [3, 2, 1, 4]
  expect replay([trade("order", 0, 998)], four_ids) == [1, 1000, 3, 4]
}

test "two variations that reach for the same identifier don't both get it" {
  expect replay([trade("user", 0, 9), trade("order", 0, 8)], four_ids) == [10, 1, 3, 4]
}

test "the farthest swap doesn't overflow" {
  expect replay([trade("order", 0, 1 << 56, call: 2)], four_ids) == [1, 2, 3, (1 << 56) + 4]
}

test "a variation has to move the next identifier" {
  expect replay([trade("user", 1, 2)], four_ids) fails UnusedVariation { .. }
}
