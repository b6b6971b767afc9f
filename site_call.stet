// Names the calls that a test makes.

// One call at a site, as a report names it. It's whichever call has that number in the run at hand.
pub type SiteCall = AcceptedCall

// A record prints its own name, so this one is declared by the name that users know it by.
pub data AcceptedCall { site: Text, call: Int } where call >= 1
