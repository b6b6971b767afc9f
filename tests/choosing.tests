import random
import shakeout { Run, UnusedVariation, check, investigate, replay }
import ./helpers { finding_in, numbers, trade }

const words: List<Text> = ["pear", "fig", "plum", "yam"]

test "a conventional choice is the first candidate" {
  var run = Run.conventional()
  expect run.choose("any", words) == "pear"
  expect run.min_by("shortest", words, word => word.size) == "fig"
  expect run.max_by("longest", words, word => word.size) == "pear"
}

test "there's no choice among no candidates" {
  var run = Run.conventional()
  expect run.choose("any", words[..0]) is none
  expect run.min_by("shortest", words[..0], word => word.size) is none
  expect run.max_by("longest", words[..0], word => word.size) is none
}

test "another candidate can trade places with the first" {
  expect replay([trade("a", 0, 3)], run => run.choose("a", words)) == "yam"
  expect replay([trade("a", 0, 1)], run => run.min_by("a", words, word => word.size)) == "yam"
  expect replay([trade("a", 0, 1)], run => run.max_by("a", words, word => word.size)) == "plum"
}

test "a variation has to put one of the tied candidates first" {
  unfit = each(trade("a", 0, 2), trade("a", 1, 2))
  expect replay([unfit], run => run.min_by("a", words, word => word.size)) fails UnusedVariation {
    ..,
  }
}

test "a key that's NaN is only chosen if they all are" {
  var run = Run.conventional()
  keys = [0.0 / 0.0, 0.0 / 0.0, 1.0]
  expect run.min_by("a", [0, 1, 2], i => keys[i]) == 2
  expect run.min_by("a", [0, 1], i => keys[i]) == 0
}

test "a key with jitter still picks the best" {
  var jitter = random.new(1), run = Run.conventional()
  loads = each([10, 20, 30].list(), [])
  expect run.min_by("a", loads, load => F64(load) + jitter.float()) == loads.first()
  expect run.max_by("a", loads, load => F64(load) + jitter.float()) == loads.last()
  expect check(
    varied => varied.min_by("a", loads, load => F64(load) + jitter.float()) == loads.first()
  )
  expect check(
    varied => varied.max_by("a", loads, load => F64(load) + jitter.float()) == loads.last()
  )
}

// Ann and Bo tie, and Cy's key grows each time that it's read.
fn least_asked(edit run: Run) -> Text {
  names: List<Text> = ["Ann", "Bo", "Cy"]
  var readings = 0
  run.min_by("a", names, name => {
    if name != "Cy" { return 0 }
    readings += 1
    readings
  }) else "nobody"
}

test "a tie is still varied beside a key that changes" {
  expect replay([], least_asked) == "Ann"
  expect finding_in(investigate(least_asked)).causes == ["a, call 1: Bo was chosen in place of Ann"]
}

test "a key can borrow from its item, or own its memory" {
  var run = Run.conventional()
  expect run.min_by("a", words, word => word[1..]) == "yam"
  expect run.max_by("a", words, word => (word.size, "{word}")) == "plum"
}

type Reading = Int where 0 <= it <= 3
type Readings = List<Reading> where 1 <= it.size <= 12
type ItemCount = Int where 0 <= it <= 5

test "whatever a key gives, it's read once for each item, and any of the best can be chosen" (
  count: ItemCount,
  readings: Readings,
  is_least: Bool,
) {
  items = numbers(count)
  var chosen = Set<Int>(), best = Set<Int>()
  _ = investigate(run => {
    var seen = List<(Int, Int)>()
    choice = if is_least {
      run.min_by("a", items, item => next_reading(item, readings, edit seen))
    } else {
      run.max_by("a", items, item => -next_reading(item, readings, edit seen))
    }

    expect (choice is none) == items.is_empty()
    expect seen.map(((item, _)) => item).sorted() == items
    if choice is some(item) { chosen.add(item) }
    for (item, key) in seen {
      if seen.all(((_, other)) => key <= other) { best.add(item) }
    }

    true
  })

  expect chosen == best
}

// A key that goes round the readings, whichever item it's asked about.
fn next_reading(item: Int, readings: [Reading], edit seen: List<(Int, Int)>) -> Int {
  key = readings[seen.size % readings.size]
  seen.push((item, key))
  key
}

const parts: List<F64> = [0.0 / 0.0, -0.0, 0.0, 1.0]

test "a conventional choice is std's, even if part of a key is NaN" (
  drawn: List<(Reading, Reading)>,
) {
  keys = drawn.map(((a, b)) => (parts[a], parts[b]))
  places = numbers(keys.size)
  var run = Run.conventional()
  expect run.min_by("a", places, at => keys[at]) == keys.find_min_by(key => key)
  expect run.max_by("a", places, at => keys[at]) == keys.find_max_by(key => key)
}
