// Counts a run's calls, asks its plan how to vary each one, and records the variations it makes.
import ./explain { explain }
import ./ids { GivenId }
import ./plan { Plan, Question }
import ./site_call { SiteCall }
import ./variation { Swap, Variation }

// The sites and single calls that are never varied. All the runs of a search share them. It's none
// if there aren't any, which saves a lookup in each call.
pub type Accepted = Frozen<SitesAndCalls>?

pub type SitesAndCalls { sites: Set<Text>, calls: Map<Text, Set<Int>> }

pub fn accepting(names: [Text], single_calls: [SiteCall]) -> Accepted {
  if names.is_empty() and single_calls.is_empty() { return none }
  var calls = Map<Text, Set<Int>>()
  for each in single_calls { calls.get_or_insert(each.site, Set()).add(each.call) }
  Frozen.of(SitesAndCalls { sites: Set.of(names), calls })
}

// Printing items is slow, so `explanations` and `given_ids` are only filled in if `is_explaining`.
// Checking each pair that a swap overturns is slow too, so a sort's promise of a weak order is
// trusted if it has more than `checked_size` items. `shortest_trusted` is the size of the shortest
// such sort that was varied. Only the first `call_limit` calls of the run can be varied.
//
// `due_ids` has the conventional identifier for each accepted call that took one, and the run
// `lost_an_id` if one of those had already been given out. `due_orders` has the first listing of
// each stable collection that a call which is accepted by itself listed again, and the run
// `lost_an_order` if one of those had been varied.
pub type Journal {
  plan: Plan,
  accepted: Accepted,
  is_explaining: Bool,
  pub readonly checked_size: Size,
  pub readonly shortest_trusted: Size? = none,
  call_limit: Int,
  pub readonly total_calls: Size = 0,
  call_counts: Map<Text, Size> = Map(),
  pub readonly variations: List<Variation> = [],
  pub readonly explanations: List<Text> = [],
  pub readonly given_ids: List<GivenId> = [],
  pub readonly due_ids: List<Int> = [],
  pub readonly lost_an_id: Bool = false,
  pub readonly due_orders: Set<SiteCall> = Set(),
  pub readonly lost_an_order: Bool = false,
}
  claim every varied in @variations { not @accepts_call(varied.site, varied.call) }

pub fn Journal.new(
  take plan: Plan,
  take accepted: Accepted = none,
  is_explaining: Bool = false,
  checked_size: Size = 0,
  call_limit: Int = Int.max_value(),
) -> Journal {
  Journal { plan, accepted, is_explaining, checked_size, call_limit }
}

pub inline fn Journal.accepts(self, site: Str) -> Bool {
  @accepted is some(accepted) and accepted.sites.has(site)
}

// Whether a call is accepted, by itself or with its whole site.
pub inline fn Journal.accepts_call(self, site: Str, call: Int) -> Bool {
  @accepts(site)
    or (@accepted is some(accepted) and accepted.calls.get(site) is some(calls) and calls.has(call))
}

// Whether a site's latest call was accepted by itself.
inline fn Journal.singles_out_latest(self, site: Str) -> Bool {
  @accepted is some(accepted)
    and accepted.calls.get(site) is some(calls)
    and calls.has(@call_count(site))
}

// Counts a call, and returns the swaps to make in its answer. These are all that the plan proposes,
// or none if the call is accepted or past the limit, or those would make the answer illegal.
pub fn Journal.ask(
  edit self,
  site: Str,
  question: Question,
  label_at: fn(Size) -> Text,
  are_legal: fn([Swap]) -> Bool,
) -> List<Swap> {
  claim if (old self).accepts_call(site, (old self).call_count(site) + 1) { result.is_empty() }

  call = @count_call(site)
  if @total_calls > @call_limit { return [] }

  // The plan is asked even about an accepted call, so that the others get the same random numbers
  // as they would if it weren't.
  swaps = @plan.propose(site, call, question)
  if swaps.is_empty() or @accepts_call(site, call) or not are_legal(swaps) { return [] }

  varied = Variation { site, call, swaps }
  if @is_explaining { @explanations.push(explain(varied, question, label_at)) }
  @variations.push(varied)
  swaps
}

pub fn Journal.record_id(edit self, site: Str, id: Int, front: Int, conventional: Int) {
  if @is_explaining {
    taker = SiteCall { site, call: @call_count(site) }
    @given_ids.push(GivenId { taker, id, front, conventional })
  }

  if not @accepts(site) and not @singles_out_latest(site) { return }
  @due_ids.push(conventional)
  if id != conventional { @lost_an_id = true }
}

pub fn Journal.record_trusted(edit self, size: Size) {
  @shortest_trusted = min(size, @shortest_trusted else size)
}

// Counts a call that lists a stable collection again, and so has to give the first one's answer.
pub fn Journal.record_repeat(edit self, site: Str, first_call: Size, is_varied: Bool) {
  _ = @count_call(site)
  if not @singles_out_latest(site) { return }
  @due_orders.add(SiteCall { site, call: first_call })
  if is_varied { @lost_an_order = true }
}

// Whether an earlier variation kept an accepted call from getting its conventional answer.
pub fn Journal.is_spoiled(self) -> Bool { @lost_an_id or @lost_an_order }

pub spec fn Journal.is_conventional(self) -> Bool { @plan.is_conventional() }

fn Journal.count_call(edit self, site: Str) -> Size {
  @total_calls += 1
  edit count = @call_counts.get_or_insert(site, 0)
  count += 1
  count
}

pub fn Journal.call_count(self, site: Str) -> Size { @call_counts.get(site) else 0 }

// The sites that have been called, in the order of their first calls.
pub fn Journal.sites(self) -> List<Text> { @call_counts.keys() }
