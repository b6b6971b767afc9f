// The sites and single calls that are never varied, and the conventional answers that they're due.
import ./site_call { SiteCall }

// All the runs of a search share the names. They're none if there aren't any, which saves a lookup
// in each call.
pub type Accepted { names: Frozen<Names>? }

// Calls are kept by site, so that looking one up doesn't copy its site's name.
type Names { sites: Set<Text>, calls: Map<Text, Set<Int>> }

pub fn Accepted.nothing() -> Accepted { Accepted { names: none } }

pub fn Accepted.new(sites: [Text], single_calls: [SiteCall]) -> Accepted {
  if sites.is_empty() and single_calls.is_empty() { return Accepted.nothing() }
  var calls = Map<Text, Set<Int>>()
  for each in single_calls { calls.get_or_insert(each.site, Set()).add(each.call) }
  Accepted { names: Frozen.of(Names { sites: Set.of(sites), calls }) }
}

pub fn Accepted.is_empty(self) -> Bool { @names is none }

pub inline fn Accepted.has_site(self, site: Str) -> Bool {
  @names is some(names) and names.sites.has(site)
}

pub inline fn Accepted.has_single_call(self, site: Str, call: Int) -> Bool {
  @names is some(names) and names.calls.get(site) is some(calls) and calls.has(call)
}

// Whether a call is accepted, with its whole site or by itself.
pub inline fn Accepted.covers(self, site: Str, call: Int) -> Bool {
  @has_site(site) or @has_single_call(site, call)
}

// What a run's accepted calls were due, of the answers that an earlier variation can take away.
//
// `ids` has the conventional identifier of each that took one, and the run `lost_an_id` if one of
// those had already been given out. `orders` has the first listing of each stable collection that
// one of them listed again, and the run `lost_an_order` if one of those had been varied.
pub type Dues {
  pub readonly ids: List<Int> = [],
  pub readonly lost_an_id: Bool = false,
  pub readonly orders: Set<SiteCall> = Set(),
  pub readonly lost_an_order: Bool = false,
}

pub fn Dues.new() -> Dues { Dues {} }

pub fn Dues.add_id(edit self, due: Int, given: Int) {
  @ids.push(due)
  if given != due { @lost_an_id = true }
}

pub fn Dues.add_order(edit self, take first_listing: SiteCall, is_varied: Bool) {
  @orders.add(first_listing)
  if is_varied { @lost_an_order = true }
}
