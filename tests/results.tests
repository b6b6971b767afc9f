// What counts as a changed result, when a result holds a NaN and so doesn't equal itself.
import shakeout { Options, Run, check, investigate }
import ./helpers { finding_in, trade }

const nan = 0.0 / 0.0

data Reading { name: Text, marks: Set<Char>, mean: F64? }

test "a result that's always NaN is steady" {
  expect check(_ => nan).is_nan()
  expect check(run => run.listing("a", [1.0, nan, 2.0]).sum()).is_nan()
  expect check(run => run.listing("a", [1.0, nan, 2.0]).sorted())[..2] == [1.0, 2.0]
}

test "a change to or from NaN is found" {
  expect finding_in(investigate(run => run.listing("a", [1.0, nan])[0])).varied == "returned NaN"
  expect finding_in(investigate(run => run.listing("a", [nan, 1.0])[0])).varied == "returned 1"
}

test "a change beside a NaN is found" {
  finding = finding_in(investigate(run => (nan, run.listing("a", [1, 2, 3])[2])))
  expect finding.variations == [trade("a", 1, 2)]
}

test "the two zeros are one result, with or without a NaN" {
  beside = each(1.0, nan)
  expect investigate(run => (beside, run.listing("a", [0.0, -0.0]))) is :steady(_)
}

// Text that could be mistaken for the punctuation around it.
type Piece = plain | comma | quote | apostrophe | backslash | open | close | set | accent

table spelling(piece: Piece) -> Str {
  :plain      => "a"
  :comma      => ", "
  :quote      => "\""
  :apostrophe => "'"
  :backslash  => "\\"
  :open       => "(["
  :close      => "}"
  :set        => "Set \{"
  :accent     => "é"
}

type Name = List<Piece> where it.size <= 4
type Names = List<Name> where it.size <= 5

fn spelled(names: Names) -> List<Text> { names.map(name => name.map(spelling).join("")) }

fn readings(edit run: Run, names: [Text]) -> Map<Text, Reading> {
  Map.of(run.listing("names", names), name => {
    marks = Set.of(run.listing("marks", name.char_list()))
    (name, Reading { name, marks, mean: nan })
  })
}

test "the order of a Map or a Set doesn't count, even beside a NaN" (names: Names, seed: Int) {
  verdict = investigate(Options { runs: 10, seed }, run => readings(edit run, spelled(names)))
  expect verdict is :steady(_)
}

test "the order of a list does, even inside a Map or a string" (names: Names) {
  texts = spelled(names)
  has_two_orders = texts != texts.reversed()
  options = Options { runs: 1 }
  in_map = investigate(options, run => Map.of_pairs([(1, (nan, run.listing("a", texts)))]))
  expect (in_map is :depends(_)) == has_two_orders

  in_string = investigate(options, run => (nan, "{texts} {Set.of(run.listing("a", [1, 2]))}"))
  expect in_string is :depends(_)
}

test "a value that moves to another key is a change" {
  verdict = investigate(run => {
    values = run.listing("a", [nan, 1.0])
    Map.of_pairs([(1, values[0]), (2, values[1])])
  })

  expect verdict is :depends(_)
}

data Labeled { label: Text, value: F64 }

Labeled is Shown {
  fn text(self) -> Text { @label }
}

test "a result with a NaN may print itself in any way" (names: Names) {
  label = spelled(names).join("")
  expect investigate(_ => Labeled { label, value: nan }) is :steady(_)

  verdict =
    investigate(run => Labeled { label: "{label}{run.listing("a", [1, 2])[0]}", value: nan })
  expect verdict is :depends(_)
}

test "results that print alike still differ, unless both hold a NaN" {
  (first, second) = each((1.0, 2.0), (1.0, nan), (nan, 1.0))
  verdict = investigate(run => Labeled { label: "", value: run.listing("a", [first, second])[0] })
  expect verdict is :depends(_)
}
