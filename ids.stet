// Hands out fresh identifiers from an endless queue, which starts as 1, 2, 3 and so on. The only
// way to vary them is for two in the queue to trade places, so none can come out twice.
import ./site_call { SiteCall }

// A position in the queue is the identifier that started there. `moved` has the positions that now
// hold another, which is always one that started nearer the front.
pub type Ids { pub readonly issued: Size = 0, moved: Map<Int, Int> = Map() }
  claim every position, id in @moved { position > @issued and 1 <= id <= @issued }
  claim every position, id in @moved {
    every other, other_id in @moved { position == other or id != other_id }
  }

// The identifier that a call got. `front` is the one that was next in the queue, and `conventional`
// is the one that would have been with no variations.
pub data GivenId { taker: SiteCall, id: Int, front: Int, conventional: Int }

pub fn Ids.new() -> Ids { Ids {} }

// Returns the identifier that's this far from the front of the queue.
pub fn Ids.peek(self, distance: Size) -> Int {
  position = @issued + 1 + distance
  @moved.get(position) else position
}

// Takes the identifier that's this far from the front, and puts the front one in its place.
pub fn Ids.issue(edit self, distance: Size) -> Int {
  claim result >= 1 and (old self).is_unused(result) and not @is_unused(result)
  claim every id: Int {
    if @is_unused(id) { (old self).is_unused(id) }
  }

  front = @peek(0)
  id = @peek(distance)
  @issued += 1
  @moved[@issued + distance] = front
  @moved.swap_remove(@issued)
  id
}

// Whether an identifier is still in the queue.
pub spec fn Ids.is_unused(self, id: Int) -> Bool {
  (id > @issued and not @moved.has(id)) or any _, moved_id in @moved { moved_id == id }
}

// Whether the queue is still in its first order.
pub spec fn Ids.is_conventional(self) -> Bool { @moved.is_empty() }
