import shakeout {
  Finding, Options, Run, Unrepeatable, UnusedVariation, check, investigate, replay, survey,
}
import ./helpers { finding_in, three_accidents, trade }

const names: List<Text> = ["ann", "bo", "cy"]

test "check returns a steady result, and fails for any other" {
  expect check(run => run.listing("names", names).sorted()) == names
  expect check(run => run.listing("names", names)) fails Finding { .. }

  var count = 0
  expect check(_ => replace(edit count, count + 1)) fails Unrepeatable {}
}

test "each kind of cause names its items" {
  expect causes(run => run.listing("a", names)[0]) == ["a, call 1: ann and bo traded places"]
  expect causes(run => run.stable_listing("a", names)[2]) == ["a, call 1: bo and cy traded places"]
  expect causes(run => run.sorted_by("a", names, name => name.size)[0])
    == ["a, call 1: bo and cy traded places"]
  expect causes(run => run.min_by("a", names, name => name.size) else "")
    == ["a, call 1: cy was chosen in place of bo"]
  expect causes(run => "{[run.fresh_id("a"), run.fresh_id("b")][1] == 2}")
    == ["b, call 1: identifier 3 was given in place of 2"]
}

fn causes(test_case: fn(edit Run) -> Text) -> List<Text> {
  finding_in(investigate(test_case)).causes
}

test "a call with no items still has a number" {
  nothing = List<Int>()
  expect causes(run => {
    _ = run.listing("a", nothing)
    _ = run.choose("a", nothing)
    _ = run.min_by("a", nothing, n => n)
    "{run.listing("a", [1, 2])[0]}"
  }) == ["a, call 4: 1 and 2 traded places"]
}

test "a later swap names the items that an earlier one moved" {
  expect causes(run => "{run.listing("a", names) == ["bo", "cy", "ann"]}")
    == ["a, call 1: ann and bo traded places, then ann and cy traded places"]
}

test "a report gives the cause, both results and the variations as code" {
  finding = finding_in(investigate(run => run.listing("names", names)[0]))
  expect "{finding}".lines() == [
    "The result depends on behavior that isn't promised.",
    "  At names, call 1: ann and bo traded places.",
    "Conventionally, the test returned ann.",
    "With that varied, it returned bo.",
    `To replay it: [Variation { site: "names", call: 1, swaps: [Swap { first: 0, second: 1 }] }]`,
  ]
}

test "a report says if it was cut short" {
  options = Options { max_narrowing_runs: 0 }
  finding = finding_in(investigate(options, run => run.listing("names", names)[0]))
  expect "{finding}".contains("Narrowing stopped at max_narrowing_runs")
}

// test/paste.sh has the compiler read such lines.
test "the line to replay escapes a site's name as code has to" {
  (site, code) = each(
    ("GET /users/\{id}", `"GET /users/\{id\}"`),
    ("say \"a\\b\"\n", `"say \"a\\b\"\n"`),
    ("\t\x7f \u{201c}é\u{202e}", `"\u{9}\u{7f} \u{201c}\u{e9}\u{202e}"`),
  )

  finding = finding_in(investigate(run => run.listing(site, names)[0]))
  swaps = "[Swap \{ first: 0, second: 1 }]"
  expect "{finding}".lines().last()
    == "To replay it: [Variation \{ site: {code}, call: 1, swaps: {swaps} }]"
}

test "trading the items that a cause names gives the varied listing" {
  seed = each(0..20)
  letters: List<Text> = ["a", "b", "c", "d", "e", "f"]
  options = Options { seed, max_narrowing_runs: 0 }
  finding = finding_in(investigate(options, run => run.listing("x", letters)[0] == "c"))

  var traded = copy letters
  for step in finding.causes[0].trim_prefix("x, call 1: ").split_text(", then ") {
    [first, "and", second, "traded", "places"] = step.words().list() else panic("got {step}")
    traded = traded.map(letter => if letter == first {
      "{second}"
    } else if letter == second {
      "{first}"
    } else {
      letter
    })
  }

  expect traded == replay(finding.variations, run => run.listing("x", letters))
}

test "the other failures say what went wrong" {
  expect "{Unrepeatable {}}" == "the test's result changes even when it gets the same answers"

  variation = trade("a", 0, 1)
  expect "{UnusedVariation { variation }}" == "the test has no answer that fits {variation}"
}

test "a survey prints its findings, the needless names, and last the list to accept" {
  surveyed = survey(Options { accepted: ["sum", "server", "/\{id}"] }, three_accidents)
  expect "{surveyed}".split_text("\n\n").map(paragraph => "{paragraph}") == [
    "The survey has 2 findings, and is complete.",
    "{surveyed.findings[0]}",
    "{surveyed.findings[1]}",
    `These names are needless: ["sum", "/\{id\}"]`
      + "\n"
      + `To accept from now on: ["server", "headers", "order"]`,
  ]
}

test "a survey says if it's incomplete" {
  expect "{survey(Options { max_findings: 1 }, three_accidents)}".lines()[0]
    == "The survey has 1 finding, and is incomplete, since it stopped at max_findings."
}

test "a survey with nothing to report still ends with a list" {
  expect "{survey(_ => 7)}".lines()
    == ["The survey has 0 findings, and is complete.", "", "To accept from now on: []"]
}
