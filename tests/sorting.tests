import random
import shakeout { Options, Run, UnusedVariation, check, investigate, replay }
import ./helpers { trade }

const words: List<Text> = ["pear", "fig", "plum", "yam", "apple"]

fn by_size(edit run: Run) -> Text { run.sorted_by("size", words, word => word.size).join(" ") }

fn longest_first(edit run: Run) -> Text {
  run.sorted_with("size", words, (a, b) => a.size > b.size).join(" ")
}

test "a conventional sort is stable" {
  expect replay([], by_size) == "fig yam pear plum apple"
  expect replay([], longest_first) == "apple pear plum fig yam"
}

test "items that tie can trade places" {
  expect replay([trade("size", 2, 3)], by_size) == "fig yam plum pear apple"
  expect replay([trade("size", 3, 4)], longest_first) == "apple pear plum yam fig"
}

test "items that don't tie can't" {
  expect replay([trade("size", 1, 2)], by_size) fails UnusedVariation { .. }
  expect replay([trade("size", 0, 1)], longest_first) fails UnusedVariation { .. }
}

test "a key that's NaN goes last, and ties with no number" {
  keys = [0.0 / 0.0, 2.0, 1.0]
  expect replay([], run => run.sorted_by("keys", [0, 1, 2], i => keys[i])) == [2, 1, 0]
  expect replay(
    [trade("keys", 1, 2)],
    run => run.sorted_by("keys", [0, 1, 2], i => keys[i]),
  ) fails UnusedVariation { .. }
}

test "ties are varied even if the comparison is <=" {
  is_promised = each(true, false)
  verdict = investigate(run => {
    run
      .sorted_with("size", words, (a, b) => a.size <= b.size, promises_weak_order: is_promised)
      .map(word => word.size)
  })

  expect verdict is :steady(steady)
    and steady.result == [3, 3, 4, 4, 5]
    and steady.varied_sites == ["size"]
}

test "a conventional sort is stable even if the comparison is <=" (items: List<u8>) {
  var run = Run.conventional()
  is_promised = each(true, false)
  expect run.sorted_with("a", items, (a, b) => a % 3 <= b % 3, items.size, is_promised)
    == items.sorted_by(n => n % 3)
  expect run.sorted_with("a", [1, 2, 3, 4], (a, b) => a % 2 <= b % 2) == [2, 4, 1, 3]
}

// Neighbors may tie, but 0's key is always less than 2's.
test "a key with jitter never carries an item past one that it can't tie with" {
  var jitter = random.new(1)
  expect check(Options { runs: 20_000 }, run => {
    run.sorted_by("a", [0, 1, 2], n => n + jitter.below(2)).first_where(n => n != 1) == 0
  })
}

type Reading = Int where 0 <= it <= 2
type Readings = List<Reading> where 1 <= it.size <= 30

test "whatever a key gives, no item is sorted behind one whose key was always greater" (
  readings: Readings,
) {
  start = each(0..10)
  _ = investigate(Options { runs: 10 }, run => {
    var seen = List<List<Int>>.filled(4, []), count = start
    sorted = run.sorted_by("a", [0, 1, 2, 3], item => {
      count += 1
      key = item + readings[count % readings.size]
      seen[item].push(key)
      key
    })

    for at, item in sorted {
      expect sorted[..at].all(earlier => seen[earlier].any(a => seen[item].any(b => a <= b)))
    }

    true
  })
}
