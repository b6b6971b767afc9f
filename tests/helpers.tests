import shakeout { Swap, Variation }

// A variation in which two positions trade places.
pub fn trade(site: Str, first: Size, second: Size, call: Size = 1) -> Variation {
  Variation { site, call, swaps: [Swap { first, second }] }
}
