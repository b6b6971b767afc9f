// Counts a run's calls, asks its plan how to vary each one, and records the variations it makes.
import ./accepted { Accepted, Dues }
import ./explain { Explainer }
import ./ids { GivenId }
import ./plan { Plan, Question }
import ./site_call { CallCounts, CallNumber, SiteCall }
import ./trust { Trust }
import ./variation { Swap, Variation }

// Only the first `call_limit` calls of the run can be varied.
pub type Journal {
  plan: Plan,
  pub readonly accepted: Accepted,
  call_limit: Int,
  pub readonly counts: CallCounts = CallCounts.new(),
  pub readonly variations: List<Variation> = [],
  pub readonly dues: Dues = Dues.new(),
  pub readonly explainer: Explainer,
  pub readonly trust: Trust,
}
  claim every varied in @variations { not @accepts_call(varied.site, varied.call) }

pub fn Journal.new(
  take plan: Plan,
  take accepted: Accepted = Accepted.nothing(),
  is_explaining: Bool = false,
  trusted_above: Size = 0,
  call_limit: Int = Int.max_value(),
) -> Journal {
  Journal {
    plan,
    accepted,
    call_limit,
    explainer: Explainer(is_explaining),
    trust: Trust(trusted_above),
  }
}

// The claims use this and not `Accepted.covers`, so that a slip there can't weaken them too.
pub spec fn Journal.accepts_call(self, site: Str, call: Int) -> Bool {
  @accepted.has_site(site) or @accepted.has_single_call(site, call)
}

// Counts a call, and returns the swaps to make in its answer. These are all that the plan proposes,
// or none if the call is accepted or past the limit, or those would make the answer illegal.
pub fn Journal.ask(
  edit self,
  site: Str,
  question: Question,
  label_at: fn(Size) -> Text,
  are_legal: fn([Swap]) -> Bool,
) -> List<Swap> {
  claim if (old self).accepts_call(site, (old self).counts.at(site) + 1) { result.is_empty() }
  claim if (old self).is_conventional() { result.is_empty() }

  call = @counts.add(site)
  if @counts.total > @call_limit { return [] }

  // The plan is asked even about an accepted call, so that the others get the same random numbers
  // as they would if it weren't.
  swaps = @plan.propose(site, call, question)
  if swaps.is_empty() or @accepted.covers(site, call) or not are_legal(swaps) { return [] }

  varied = Variation { site, call, swaps }
  @explainer.add_variation(varied, question, label_at)
  @variations.push(varied)
  swaps
}

// Records the identifier that the run's latest call got.
pub fn Journal.record_id(edit self, site: Str, id: Int, front: Int, conventional: Int) {
  call = @counts.latest
  @explainer.add_id(() => GivenId { taker: SiteCall { site, call }, id, front, conventional })
  if @accepted.covers(site, call) { @dues.add_id(conventional, given: id) }
}

pub fn Journal.record_trusted_sort(edit self, size: Size) { @trust.record_varied(size) }

// Counts a call that lists a stable collection again, and so has to give the first one's answer.
pub fn Journal.record_repeat(edit self, site: Str, first_call: CallNumber, is_varied: Bool) {
  call = @counts.add(site)

  // A site that's accepted whole can't lose an order, since it has the first listing too.
  if @accepted.has_single_call(site, call) {
    @dues.add_order(SiteCall { site, call: first_call }, is_varied)
  }
}

// Whether an earlier variation kept an accepted call from getting its conventional answer.
pub fn Journal.is_spoiled(self) -> Bool { @dues.lost_an_id or @dues.lost_an_order }

pub spec fn Journal.is_conventional(self) -> Bool { @plan.is_conventional() }
