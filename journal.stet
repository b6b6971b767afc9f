// Counts a run's calls, asks its plan how to vary each one, and records the variations it makes.
import ./explain { explain }
import ./plan { Plan, Question }
import ./variation { Swap, Variation }

// Printing items is slow, so `explanations` is only filled in if `is_explaining`. Checking each
// pair that a swap overturns is slow too, so for a sort with a promised weak order that's only done
// if `is_careful`.
pub type Journal {
  plan: Plan,
  is_explaining: Bool,
  pub readonly is_careful: Bool,
  call_counts: Map<Text, Size> = Map(),
  pub readonly variations: List<Variation> = [],
  pub readonly explanations: List<Text> = [],
}

pub fn Journal.new(
  take plan: Plan,
  is_explaining: Bool = false,
  is_careful: Bool = false,
) -> Journal {
  Journal { plan, is_explaining, is_careful }
}

// Counts a call, and returns the swaps to make in its answer. These are all that the plan proposes,
// or none if those would make the answer illegal.
pub fn Journal.ask(
  edit self,
  site: Str,
  question: Question,
  label_at: fn(Size) -> Text,
  are_legal: fn([Swap]) -> Bool,
) -> List<Swap> {
  call = @count_call(site)
  swaps = @plan.propose(site, call, question)
  if swaps.is_empty() or not are_legal(swaps) { return [] }

  varied = Variation { site, call, swaps }
  if @is_explaining { @explanations.push(explain(varied, question, label_at)) }
  @variations.push(varied)
  swaps
}

pub spec fn Journal.is_conventional(self) -> Bool { @plan.is_conventional() }

pub fn Journal.count_call(edit self, site: Str) -> Size {
  edit count = @call_counts.get_or_insert(site, 0)
  count += 1
  count
}
