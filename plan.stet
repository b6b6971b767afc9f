// A plan proposes the swaps for each answer of a run. Nothing here has to be trusted, since a Run
// makes only the swaps that keep its answer legal.
import ./variation { Swap, Variation }

pub type Plan { swaps_by_call: Map<(Text, Size), List<Swap>> }

// Proposes these variations, and leaves every other answer conventional.
pub fn Plan.following(variations: [Variation]) -> Plan {
  Plan { swaps_by_call: Map.of(variations, each => ((each.site, each.call), each.swaps)) }
}

pub fn Plan.propose(edit self, site: Str, call: Size) -> List<Swap> {
  @swaps_by_call.swap_remove((site, call)) else []
}
