// Counts a run's calls, asks its plan how to vary each one, and records the variations it makes.
import ./accepted { Accepted, Dues }
import ./explain { explain }
import ./ids { GivenId }
import ./plan { Plan, Question }
import ./site_call { SiteCall }
import ./variation { Swap, Variation }

// Printing items is slow, so `explanations` and `given_ids` are only filled in if `is_explaining`.
// Checking each pair that a swap overturns is slow too, so a sort's promise of a weak order is
// trusted if it has more than `checked_size` items. `shortest_trusted` is the size of the shortest
// such sort that was varied. Only the first `call_limit` calls of the run can be varied.
pub type Journal {
  plan: Plan,
  pub readonly accepted: Accepted,
  is_explaining: Bool,
  pub readonly checked_size: Size,
  pub readonly shortest_trusted: Size? = none,
  call_limit: Int,
  pub readonly total_calls: Size = 0,
  call_counts: Map<Text, Size> = Map(),
  pub readonly variations: List<Variation> = [],
  pub readonly explanations: List<Text> = [],
  pub readonly given_ids: List<GivenId> = [],
  pub readonly dues: Dues = Dues.new(),
}
  claim every varied in @variations { not @accepts_call(varied.site, varied.call) }

pub fn Journal.new(
  take plan: Plan,
  take accepted: Accepted = Accepted.nothing(),
  is_explaining: Bool = false,
  checked_size: Size = 0,
  call_limit: Int = Int.max_value(),
) -> Journal {
  Journal { plan, accepted, is_explaining, checked_size, call_limit }
}

// The claims use this and not `Accepted.covers`, so that a slip there can't weaken them too.
pub spec fn Journal.accepts_call(self, site: Str, call: Int) -> Bool {
  @accepted.has_site(site) or @accepted.has_single_call(site, call)
}

// Counts a call, and returns the swaps to make in its answer. These are all that the plan proposes,
// or none if the call is accepted or past the limit, or those would make the answer illegal.
pub fn Journal.ask(
  edit self,
  site: Str,
  question: Question,
  label_at: fn(Size) -> Text,
  are_legal: fn([Swap]) -> Bool,
) -> List<Swap> {
  claim if (old self).accepts_call(site, (old self).call_count(site) + 1) { result.is_empty() }

  call = @count_call(site)
  if @total_calls > @call_limit { return [] }

  // The plan is asked even about an accepted call, so that the others get the same random numbers
  // as they would if it weren't.
  swaps = @plan.propose(site, call, question)
  if swaps.is_empty() or @accepted.covers(site, call) or not are_legal(swaps) { return [] }

  varied = Variation { site, call, swaps }
  if @is_explaining { @explanations.push(explain(varied, question, label_at)) }
  @variations.push(varied)
  swaps
}

pub fn Journal.record_id(edit self, site: Str, id: Int, front: Int, conventional: Int) {
  if @is_explaining {
    taker = SiteCall { site, call: @call_count(site) }
    @given_ids.push(GivenId { taker, id, front, conventional })
  }

  if @accepted.is_empty() { return }  // This saves looking up the call's number.
  if @accepted.covers(site, @call_count(site)) { @dues.add_id(conventional, given: id) }
}

pub fn Journal.record_trusted(edit self, size: Size) {
  @shortest_trusted = min(size, @shortest_trusted else size)
}

// Counts a call that lists a stable collection again, and so has to give the first one's answer.
pub fn Journal.record_repeat(edit self, site: Str, first_call: Size, is_varied: Bool) {
  call = @count_call(site)

  // A site that's accepted whole can't lose an order, since it has the first listing too.
  if @accepted.has_single_call(site, call) {
    @dues.add_order(SiteCall { site, call: first_call }, is_varied)
  }
}

// Whether an earlier variation kept an accepted call from getting its conventional answer.
pub fn Journal.is_spoiled(self) -> Bool { @dues.lost_an_id or @dues.lost_an_order }

pub spec fn Journal.is_conventional(self) -> Bool { @plan.is_conventional() }

fn Journal.count_call(edit self, site: Str) -> Size {
  @total_calls += 1
  edit count = @call_counts.get_or_insert(site, 0)
  count += 1
  count
}

pub fn Journal.call_count(self, site: Str) -> Size { @call_counts.get(site) else 0 }

// The sites that have been called, in the order of their first calls.
pub fn Journal.sites(self) -> List<Text> { @call_counts.keys() }
