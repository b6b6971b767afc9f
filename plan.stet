// A plan proposes the swaps for each answer of a run. Nothing here has to be trusted, since a Run
// makes only the swaps that keep its answer legal.
import random
import ./variation { Swap, Variation }

// Identifiers jump ahead by at most 2^30, so that they still fit in an i32 as real ones often do.
const id_jump_bits = 30

// What a plan is told about a call. An order's items come in groups of ties, which have these
// sizes. A choice has this many candidates. An identifier comes after this many others.
pub type Question = order(List<Size>) | choice(Size) | identifier(Size)

pub type Plan =
  | following(Map<(Text, Size), List<Swap>>)
  | reversing
  | shuffling(random.Rng)
  | only_at(Set<Text>, Plan)

// Proposes these variations, and leaves every other answer conventional.
pub fn follow(variations: [Variation]) -> Plan {
  :following(Map.of(variations, each => ((each.site, each.call), each.swaps)))
}

pub fn Plan.propose(edit self, site: Str, call: Size, question: Question) -> List<Swap> {
  claim if (old self).is_conventional() { result.is_empty() and @is_conventional() }

  match edit self {
    :following(swaps_by_call) => swaps_by_call.swap_remove((site, call)) else []
    :reversing => reversal(question)
    :shuffling(rng) => shuffle(question, edit rng)
    :only_at(sites, plan) => if sites.has(site) { plan.propose(site, call, question) } else { [] }
  }
}

// Whether it has nothing to propose.
pub spec fn Plan.is_conventional(self) -> Bool {
  self is :following(swaps_by_call) and swaps_by_call.is_empty()
}

// The opposite of the conventional answer, which puts every two items the other way around.
fn reversal(question: Question) -> List<Swap> {
  match question {
    :order(group_sizes) => within_groups(group_sizes, (at, size) => max(at, size - 1 - at))
    :choice(count) => to_front(max(count - 1, 0))
    :identifier(issued) => to_front(max((1 << id_jump_bits) - 2 * issued, 0))
  }
}

// A random answer. Each order and each choice is equally likely, and so is each length of jump in
// bits, which mixes identifiers that are close together with ones that are far apart.
fn shuffle(question: Question, edit rng: random.Rng) -> List<Swap> {
  match question {
    :order(group_sizes) => within_groups(group_sizes, (at, size) => rng.between(at, size - 1))
    :choice(count) => if count == 0 { [] } else { to_front(rng.below(count)) }
    :identifier(_) => {
      bits = rng.between(0, id_jump_bits)
      to_front(rng.below(1 << bits))
    }
  }
}

// Swaps each position of each group with its partner, which is the same position or a later one.
fn within_groups(group_sizes: [Size], partner_of: fn(Size, Size) -> Size) -> List<Swap> {
  var swaps = List<Swap>(), start = 0
  for size in group_sizes {
    for at in 0..size {
      partner = partner_of(at, size)
      if partner != at {
        swaps.push(Swap { first: start + at, second: start + partner })
      }
    }

    start += size
  }

  swaps
}

fn to_front(position: Size) -> List<Swap> {
  if position == 0 { [] } else { [Swap { first: 0, second: position }] }
}
