// A plan proposes the swaps for each answer of a run. Nothing here has to be trusted, since a Run
// makes only the swaps that keep its answer legal.
import random
import ./site_call { CallNumber, SiteCall }
import ./variation { Swap, Variation, swaps_for }

// Identifiers jump ahead by at most 2^30, so that they still fit in an i32 as real ones often do.
const id_jump_bits = 30

// What a plan is told about a call. An order's items come in groups of ties, which have these
// sizes. A partial order says, for each item, whether it has to stay behind each earlier one. A
// choice has this many candidates. An identifier comes after this many others.
pub type Question =
  | order(List<Size>)
  | partial_order(List<List<Bool>>)
  | choice(Size)
  | identifier(Size)

pub type Plan =
  | following(Map<SiteCall, List<Swap>>)
  | reversing
  | shuffling(random.Rng)
  | only_at(Set<Text>, Plan)
  | sparing(Set<Int>, Plan)         // No identifier jumps ahead to one of these.
  | except_at(Set<SiteCall>, Plan)  // These calls are left conventional.

// Proposes these variations, and leaves every other answer conventional.
pub fn follow(variations: [Variation]) -> Plan {
  :following(Map.of(variations, each => (each.site_call(), each.swaps)))
}

pub fn Plan.propose(edit self, site: Str, call: CallNumber, question: Question) -> List<Swap> {
  claim if (old self).is_conventional() { result.is_empty() and @is_conventional() }

  match edit self {
    :following(swaps_by_call) => swaps_by_call.swap_remove(SiteCall { site, call }) else []
    :reversing => reversal(question)
    :shuffling(rng) => shuffle(question, edit rng)
    :only_at(sites, plan) => if sites.has(site) { plan.propose(site, call, question) } else { [] }
    :sparing(ids, plan) => {
      swaps = plan.propose(site, call, question)
      :identifier(issued) = question else return swaps
      swaps.filter(swap => not ids.has(issued + 1 + swap.second))
    }
    :except_at(calls, plan) => {
      swaps = plan.propose(site, call, question)
      if calls.has(SiteCall { site, call }) { [] } else { swaps }
    }
  }
}

// Whether it has nothing to propose.
pub spec fn Plan.is_conventional(self) -> Bool {
  self is :following(swaps_by_call) and swaps_by_call.is_empty()
}

// The opposite of the conventional answer, which puts every two items the other way around.
fn reversal(question: Question) -> List<Swap> {
  match question {
    :order(group_sizes) => within_groups(group_sizes, (at, size) => max(at, size - 1 - at))
    :partial_order(stays_behind) => {
      legal_swaps_near(List.filled_by(stays_behind.size, place => place).reversed(), stays_behind)
    }
    :choice(count) => to_front(max(count - 1, 0))
    :identifier(issued) => to_front(max((1 << id_jump_bits) - 2 * issued, 0))
  }
}

// A random answer. Each order of tied groups and each choice is equally likely, and so is each
// length of jump in bits, which mixes identifiers that are close together with ones far apart.
fn shuffle(question: Question, edit rng: random.Rng) -> List<Swap> {
  match question {
    :order(group_sizes) => within_groups(group_sizes, (at, size) => rng.between(at, size - 1))
    :partial_order(stays_behind) => {
      var wished = List.filled_by(stays_behind.size, place => place)
      rng.shuffle(edit wished)
      legal_swaps_near(wished, stays_behind)
    }
    :choice(count) => if count == 0 { [] } else { to_front(rng.below(count)) }
    :identifier(_) => {
      bits = rng.between(0, id_jump_bits)
      to_front(rng.below(1 << bits))
    }
  }
}

// Swaps each position of each group with its partner, which is the same position or a later one.
fn within_groups(group_sizes: [Size], partner_of: fn(Size, Size) -> Size) -> List<Swap> {
  var swaps = List<Swap>(), start = 0
  for size in group_sizes {
    for at in 0..size {
      partner = partner_of(at, size)
      if partner != at {
        swaps.push(Swap { first: start + at, second: start + partner })
      }
    }

    start += size
  }

  swaps
}

// Takes the items in the wished order, except that each waits for those that it has to stay behind.
// A wish that's legal is granted, so a shuffle can come to any legal order.
fn legal_swaps_near(take wished: List<Int>, stays_behind: [List<Bool>]) -> List<Swap> {
  var rest = take wished, order = List<Int>()
  var wait_counts = stays_behind.map(row => row.count(must_wait => must_wait))
  while not rest.is_empty() {
    at = rest.find_where(place => wait_counts[place] == 0) else panic("the earliest never waits")
    next = rest.remove(at)
    order.push(next)
    for later in next + 1..stays_behind.size {
      if stays_behind[later][next] { wait_counts[later] -= 1 }
    }
  }

  swaps_for(order)
}

fn to_front(position: Size) -> List<Swap> {
  if position == 0 { [] } else { [Swap { first: 0, second: position }] }
}
