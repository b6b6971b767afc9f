// Comparing each pair that a variation overturns is slow, so a search trusts a sort's promise of a
// weak order for as long as it can. If the promise is false, a trusted variation may unsort a list.

// A run trusts the promise of a sort that has more than `above` items. `shortest_varied` is the
// size of the shortest sort that it has varied on trust.
pub type Trust { pub readonly above: Size, pub readonly shortest_varied: Size? = none }

pub fn Trust.new(above: Size) -> Trust { Trust { above } }

pub fn Trust.covers(self, size: Size) -> Bool { size > @above }

pub fn Trust.record_varied(edit self, size: Size) {
  @shortest_varied = min(size, @shortest_varied else size)
}
