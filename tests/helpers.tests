import shakeout { AcceptedCall, Finding, Run, Steady, Swap, Variation, Verdict }

// A variation in which two positions trade places.
pub fn trade(site: Str, first: Size, second: Size, call: Size = 1) -> Variation {
  Variation { site, call, swaps: [Swap { first, second }] }
}

pub fn finding_in<R>(verdict: Verdict<R>) -> Finding {
  :depends(finding) = verdict else panic("no dependence was found")
  finding
}

pub fn steady_in<R>(take verdict: Verdict<R>) -> Steady<R> {
  :steady(steady) = take verdict else panic("the test wasn't steady")
  steady
}

// The site of each of a finding's variations.
pub fn sites_in(finding: Finding) -> List<Text> { finding.variations.map(varied => varied.site) }

// The site that each of a finding's causes names, if no site's name has a comma.
pub fn blamed_in(finding: Finding) -> List<Text> {
  finding.causes.map(cause => "{cause.cut(',').0}")
}

// The site and number of each call that a finding varies.
pub fn calls_in(finding: Finding) -> List<(Text, Int)> {
  finding.variations.map(varied => (varied.site, Int(varied.call)))
}

pub fn calls_at(site: Str, numbers: [Int]) -> List<AcceptedCall> {
  numbers.map(call => AcceptedCall { site, call })
}

// This depends on "headers", "order" and "server", but not on "sum".
pub fn three_accidents(edit run: Run) -> (Text, Int, Text, Int) {
  names: List<Text> = ["Ann", "Bo", "Cy"]
  headers = run.listing("headers", names).join(",")
  order = run.fresh_id("order")
  server = run.choose("server", names) else panic("there are names")
  (headers, order, server, run.listing("sum", [1, 2, 3]).sum())
}
