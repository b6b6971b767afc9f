// Names and counts the calls that a test makes.

// One call at a site, as a report names it. It's whichever call has that number in the run at hand.
pub type SiteCall = AcceptedCall

// A record prints its own name, so this one is declared by the name that users know it by.
pub data AcceptedCall { site: Text, call: Int } where call >= 1

// Each site counts its own calls, from 1.
pub type CallNumber = Size where it >= 1

// How many calls a run has made, in all and at each site. `latest` is the number that the last
// of them has at its site, and means nothing before the first.
pub type CallCounts {
  pub readonly total: Size = 0,
  pub readonly latest: CallNumber = 1,
  by_site: Map<Text, Size> = Map(),
}

pub fn CallCounts.new() -> CallCounts { CallCounts {} }

// Counts a call, and returns its number at its site.
pub fn CallCounts.add(edit self, site: Str) -> CallNumber {
  @total += 1
  edit count = @by_site.get_or_insert(site, 0)
  count += 1
  @latest = count
  count
}

pub fn CallCounts.at(self, site: Str) -> Size { @by_site.get(site) else 0 }

// The sites that have been called, in the order of their first calls.
pub fn CallCounts.sites(self) -> List<Text> { @by_site.keys() }
