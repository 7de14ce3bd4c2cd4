// Puts the people who rest in one grave in depth order, and counts the places left above them.
import ./dates
import ./records { Layers, Record }

// The first two hold the records that are concerned.
pub type LayerError = no_order(List<Record>) | several_orders(List<Record>) | overfull

// Whether the two records themselves show that `a` lies deeper than `b`.
pub fn is_below(a: Record, b: Record) -> Bool {
  dates.is_before(a.buried, b.buried)
    or (a.depth is some(depth_a) and b.depth is some(depth_b) and depth_a > depth_b)
}

pub spec fn is_among(error: LayerError, records: [Record]) -> Bool {
  match error {
    :no_order(named) | :several_orders(named) => named.size > 0 and records.has(named[0])
    :overfull => records.size > 0
  }
}

// Returns the records deepest first. Fails unless exactly one order fits their dates and depths.
pub fn stack(resting: [Record]) -> List<Record> {
  // Everyone is in the stack, once.
  claim if succeeds { is_permutation(result, resting) }

  // **No order is guessed.** The records themselves put each burial below the next.
  claim if succeeds {
    every i in 1..result.size { is_below(result[i - 1], result[i]) }
  }

  // Nobody is put below someone who's known to lie deeper.
  claim if succeeds {
    every i in 0..result.size {
      every j in 0..i { not is_below(result[i], result[j]) }
    }
  }

  claim if fails error { is_among(error, resting) }

  var left = copy resting, stacked = List<Record>()

  // For each record that's left, how many of those that are left are known to lie below it.
  var below = resting.map(record => resting.count(other => is_below(other, record)))
  while not left.is_empty() {
    invariant is_permutation(stacked + left, resting)
    invariant below.size == left.size
    invariant every i in 0..left.size { below[i] == left.count(other => is_below(other, left[i])) }
    invariant every i in 1..stacked.size { is_below(stacked[i - 1], stacked[i]) }
    invariant every i in 0..stacked.size {
      every j in 0..i { not is_below(stacked[i], stacked[j]) }
    }

    invariant every upper in left {
      every lower in stacked { not is_below(upper, lower) }
    }

    invariant if stacked.last() is some(top) {
      every i in 0..left.size { below[i] > 0 or is_below(top, left[i]) }
    }

    at = below.find(0) else fail LayerError.no_order(left)
    if below.find_last_where(count => count == 0) is some(rival) and rival != at {
      fail LayerError.several_orders([left[at], left[rival]])
    }

    next = left.remove(at)
    _ = below.remove(at)
    for i, other in left {
      if is_below(next, other) { below[i] -= 1 }
    }

    stacked.push(next)
  }

  stacked
}

pub spec fn fits_above(record: Record, on_top: Int, free: Int?) -> Bool {
  if record.depth is some(depth) {
    free is some(room) and room >= 0 and on_top + room < depth
  } else {
    true
  }
}

// Returns how many more coffins fit on top of the stack, or none if no record says how deep the
// grave is. A gap that depths show isn't room, and gaps.stet finds those that only dates show.
pub fn free_places(stacked: [Record], capacity: Layers?) -> Int? {
  // A grave is never offered more coffins than it was dug for.
  claim if succeeds and capacity is some(limit) {
    result is some(room) and 0 <= room <= limit - stacked.size
  }

  // Nor more than fit above any coffin whose depth is known, with those that already lie on it.
  claim if succeeds {
    every i in 0..stacked.size { fits_above(stacked[i], stacked.size - 1 - i, result) }
  }

  // Room is never made up where nothing is known.
  claim if succeeds and capacity is none and stacked.all(record => record.depth is none) {
    result is none
  }

  claim if fails error { is_among(error, stacked) }

  var free: Int? = capacity
  for record in stacked {
    if record.depth is some(depth) {
      if free is some(deepest) and depth > deepest { fail LayerError.overfull }
      free = depth - 1
    } else if free is some(deepest) {
      if deepest < 1 { fail LayerError.overfull }
      free = deepest - 1
    }
  }

  free
}
