// Puts the people who rest in one grave in depth order, and counts the places left above them.
import ./dates
import ./records { Layers, Record }

// The first two hold the records that are concerned.
pub type LayerError = no_order(List<Record>) | several_orders(List<Record>) | overfull

// Whether the two records themselves show that `a` lies deeper than `b`.
pub fn is_below(a: Record, b: Record) -> Bool {
  dates.is_before(a.buried, b.buried)
    or (a.depth is some(depth_a) and b.depth is some(depth_b) and depth_a > depth_b)
}

// Returns the records deepest first. Fails unless exactly one order fits their dates and depths.
pub fn stack(resting: [Record]) -> List<Record> {
  var left = resting.map(record => Unplaced {
    record,
    above: resting.count(other => is_below(other, record)),
  })

  var stacked = List<Record>()
  while not left.is_empty() {
    at = left.find_where(it => it.above == 0)
      else fail LayerError.no_order(left.map(it => it.record))
    lowest = left.filter(it => it.above == 0)
    if lowest.size > 1 { fail LayerError.several_orders(lowest.map(it => it.record)) }

    next = left.remove(at).record
    for edit other in left {
      if is_below(next, other.record) { other.above -= 1 }
    }

    stacked.push(next)
  }

  stacked
}

// `above` is how many of the other unplaced records this one is known to lie above.
data Unplaced { record: Record, above: Int }

// Returns how many more coffins fit on top of the stack, or none if no record says how deep the
// grave is. A gap under a coffin isn't room.
pub fn free_places(stacked: [Record], capacity: Layers?) -> Int? {
  var free: Int? = capacity
  for record in stacked {
    if record.depth is some(depth) {
      if free is some(deepest) and depth > deepest { fail LayerError.overfull }
      free = depth - 1
    } else if free is some(deepest) {
      if deepest < 1 { fail LayerError.overfull }
      free = deepest - 1
    }
  }

  free
}
