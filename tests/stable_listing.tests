// A stable collection keeps one order while it's unchanged, even if equal items print differently.
import shakeout { Options, Run, UnusedVariation, check, investigate, replay }
import ./helpers { trade }

test "a stable collection keeps its order until it changes" {
  listings = replay([trade("set", 0, 1), trade("set", 1, 2, call: 3)], run => {
    ["abc", "abc", "abd", "ab", "abc", "abd"].map(letters => {
      run.stable_listing("set", letters.char_list()).map(letter => "{letter}").join("")
    })
  })

  expect listings == ["bac", "bac", "adb", "ab", "bac", "adb"]
}

test "no variation can change the order of a stable collection's second listing" {
  expect replay([trade("set", 0, 1, call: 2)], run => {
    run.stable_listing("set", [1, 2]) == run.stable_listing("set", [1, 2])
  }) fails UnusedVariation { .. }
}

test "equal collections at different sites have orders of their own" {
  listings = replay([trade("a", 0, 1)], run => {
    (run.stable_listing("a", [1, 2]), run.stable_listing("b", [1, 2]))
  })

  expect listings.0 == [2, 1] and listings.1 == [1, 2]
}

data Team { name: Text, members: Set<Int> }

fn teams(edit run: Run) -> List<Team> {
  run.stable_listing("teams", ["red", "blue"].map(name => {
    Team { name, members: Set.of(run.listing("members", [1, 2, 3])) }
  }))
}

test "a collection is unchanged if a Set in it was only filled in another order" {
  expect check(run => teams(edit run) == teams(edit run))
}

// It prints its tags in its own way, in the order that they were added.
data Tags { tags: Set<Text> }

Tags is Shown {
  fn text(self) -> Text { @tags.keys().join("/") }
}

type Words = List<Text> where it.size <= 3
type Rows = List<Words> where it.size <= 4

// Lists a collection twice, and builds each item from its words in any order.
fn is_listed_alike<T: Equal + Shown + Owned>(rows: Rows, build: fn([Text]) -> T) -> Bool {
  check(Options { runs: 10 }, run => {
    listings = List.filled_by(2, _ => {
      run.stable_listing("rows", rows.map(words => build(run.listing("words", words))))
    })

    listings[0] == listings[1]
  })
}

test "equal collections are listed in one order, however their items were built" (rows: Rows) {
  expect is_listed_alike(rows, words => Set.of(words))
  expect is_listed_alike(rows, words => Map.of(words, word => (word, Set.of(words))))
  expect is_listed_alike(rows, words => Tags { tags: Set.of(words) })
}

test "a collection whose item was replaced or moved can get another order" {
  changed: List<Text> = each(["a", "bd"], ["a", "bcc"], ["bc", "a"], ["ab", "c"])
  verdict = investigate(run => {
    first = run.stable_listing("a", ["a", "bc"])
    (first[0] == "a") == (run.stable_listing("a", changed)[0] == changed[0])
  })

  expect verdict is :depends(_)
}

test "a change that only rearranges each item's printed characters keeps the old order" {
  expect check(run => {
    first = run.stable_listing("a", [(1, 2), (3, 4)])
    run.stable_listing("a", [(2, 1), (4, 3)]) == first.map(((x, y)) => (y, x))
  })
}
