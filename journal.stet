// Counts a run's calls, asks its plan how to vary each one, and records the variations it makes.
import ./explain { explain }
import ./plan { Plan, Question }
import ./variation { Swap, Variation }

// The sites that are never varied. All the runs of a search share them. It's none if there aren't
// any, which saves a lookup in each call.
pub type Accepted = Frozen<Set<Text>>?

pub fn accepting(names: [Text]) -> Accepted {
  if names.is_empty() { none } else { Frozen.of(Set.of(names)) }
}

// Printing items is slow, so `explanations` is only filled in if `is_explaining`. Checking each
// pair that a swap overturns is slow too, so for a sort with a promised weak order that's only done
// if `is_careful`.
//
// `due_ids` has the conventional identifier for each call at an accepted site. A run `is_spoiled`
// if one of those had already been given out.
pub type Journal {
  plan: Plan,
  accepted: Accepted,
  is_explaining: Bool,
  pub readonly is_careful: Bool,
  call_counts: Map<Text, Size> = Map(),
  pub readonly variations: List<Variation> = [],
  pub readonly explanations: List<Text> = [],
  pub readonly due_ids: List<Int> = [],
  pub readonly is_spoiled: Bool = false,
}
  claim every varied in @variations { not @accepts(varied.site) }

pub fn Journal.new(
  take plan: Plan,
  take accepted: Accepted = none,
  is_explaining: Bool = false,
  is_careful: Bool = false,
) -> Journal {
  Journal { plan, accepted, is_explaining, is_careful }
}

pub inline fn Journal.accepts(self, site: Str) -> Bool {
  @accepted is some(sites) and sites.has(site)
}

// Counts a call, and returns the swaps to make in its answer. These are all that the plan proposes,
// or none if the site is accepted or those would make the answer illegal.
pub fn Journal.ask(
  edit self,
  site: Str,
  question: Question,
  label_at: fn(Size) -> Text,
  are_legal: fn([Swap]) -> Bool,
) -> List<Swap> {
  claim if @accepts(site) { result.is_empty() }

  call = @count_call(site)

  // The plan is asked even about an accepted site, so that the others get the same random numbers
  // as they would if it weren't.
  swaps = @plan.propose(site, call, question)
  if swaps.is_empty() or @accepts(site) or not are_legal(swaps) { return [] }

  varied = Variation { site, call, swaps }
  if @is_explaining { @explanations.push(explain(varied, question, label_at)) }
  @variations.push(varied)
  swaps
}

pub fn Journal.record_id(edit self, site: Str, id: Int, conventional: Int) {
  if not @accepts(site) { return }
  @due_ids.push(conventional)
  if id != conventional { @is_spoiled = true }
}

pub spec fn Journal.is_conventional(self) -> Bool { @plan.is_conventional() }

pub fn Journal.count_call(edit self, site: Str) -> Size {
  edit count = @call_counts.get_or_insert(site, 0)
  count += 1
  count
}

// The sites that have been called, in the order of their first calls.
pub fn Journal.sites(self) -> List<Text> { @call_counts.keys() }
