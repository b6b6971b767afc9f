import shakeout { Run, UnusedVariation, replay }
import ./helpers { trade }

const words: List<Text> = ["pear", "fig", "plum", "yam"]

test "a conventional choice is the first candidate" {
  var run = Run.conventional()
  expect run.choose("any", words) == "pear"
  expect run.min_by("shortest", words, word => word.size) == "fig"
  expect run.max_by("longest", words, word => word.size) == "pear"
}

test "there's no choice among no candidates" {
  var run = Run.conventional()
  expect run.choose("any", words[..0]) is none
  expect run.min_by("shortest", words[..0], word => word.size) is none
  expect run.max_by("longest", words[..0], word => word.size) is none
}

test "another candidate can trade places with the first" {
  expect replay([trade("a", 0, 3)], run => run.choose("a", words)) == "yam"
  expect replay([trade("a", 0, 1)], run => run.min_by("a", words, word => word.size)) == "yam"
  expect replay([trade("a", 0, 1)], run => run.max_by("a", words, word => word.size)) == "plum"
}

test "a variation has to put one of the tied candidates first" {
  unfit = each(trade("a", 0, 2), trade("a", 1, 2))
  expect replay([unfit], run => run.min_by("a", words, word => word.size)) fails UnusedVariation {
    ..,
  }
}

test "a key that's NaN is only chosen if they all are" {
  var run = Run.conventional()
  keys = [0.0 / 0.0, 0.0 / 0.0, 1.0]
  expect run.min_by("a", [0, 1, 2], i => keys[i]) == 2
  expect run.min_by("a", [0, 1], i => keys[i]) == 0
}
