import shakeout { Finding, Swap, Variation, Verdict }

// A variation in which two positions trade places.
pub fn trade(site: Str, first: Size, second: Size, call: Size = 1) -> Variation {
  Variation { site, call, swaps: [Swap { first, second }] }
}

pub fn finding_in<R>(verdict: Verdict<R>) -> Finding {
  :depends(finding) = verdict else panic("no dependence was found")
  finding
}
