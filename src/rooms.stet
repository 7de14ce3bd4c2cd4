// Counts a grave's room, which is the lowest of three limits, or unknown if neither of the first
// two gives a number:
//
// 1. The places above those who rest there, by its capacity and their depths (layers.stet).
// 2. The places that a probe found, less those that may have been used since (probes.stet).
// 3. The places above the top coffin, if it was laid on others that have since gone (gaps.stet).
//
// Whether the count is shown or withheld is for the plan to decide.
import ./gaps
import ./graves { Grave, Room }
import ./layers
import ./people { Reburial }
import ./probes { Probing }
import ./records { Layers, Record }

// What a grave's records say, and its burials don't. `stacked` rest there, deepest first.
pub data Contents { capacity: Layers?, stacked: [Record], former: [Record] }

// Counts the room of a grave that's made from the register. Fails if its burials don't fit.
pub fn count(
  grave: Grave,
  contents: Contents,
  probing: Probing,
  reburials: Map<Text, Reburial>,
) -> Room {
  claim if succeeds {
    not result.is_withheld and probing.allows(result, grave.burials)
  }

  claim if succeeds and result.places is some(room) { room >= 0 }
  claim if succeeds and contents.capacity is some(limit) {
    result.places is some(room) and 0 <= room <= limit - contents.stacked.size
  }

  claim if succeeds {
    every i in 0..contents.stacked.size {
      layers.fits_above(contents.stacked[i], contents.stacked.size - 1 - i, result.places)
    }
  }

  claim if fails error { layers.is_among(error, contents.stacked) }

  Contents { capacity, stacked, former } = contents
  free = layers.free_places(stacked, capacity)
  most: Int? = match probing {
    :unprobed => free
    :current(probe) => at_most(probe.places_left(grave, reburials), free)

    // While a probe is missing, an older one only counts where just a former coffin has a depth.
    // The room is withheld then, so the count is sent but isn't shown.
    :missing(_, older) if free is none and former.any(it => it.depth is not none) => older?.places
    :missing(_, _) => free
  }

  places =
    most.map(room => at_most(room, gaps.room_above_top(capacity, stacked, former, reburials)))
  Room { places, probed: probing.day() }
}

// A probe never gives a grave more places than the register alone does.
pub proof fn probe_raises_no_count(
  grave: Grave,
  contents: Contents,
  probing: Probing,
  reburials: Map<Text, Reburial>,
) {
  claim if count(grave, contents, :unprobed, reburials) returns recorded
      and recorded.places is some(most)
      and count(grave, contents, probing, reburials) returns probed {
    probed.places is some(room) and room <= most
  }
}

// Brings the room of a grave as the service has it up to date with its probe. Its saved count
// stands in for the other two limits.
pub fn recount(saved: Grave, probing: Probing, reburials: Map<Text, Reburial>) -> Room {
  claim if probing is :current(_) {
    probing.allows(result, saved.burials)
      and result.places is some(room)
      and if not saved.is_empty() and saved.room.places is some(counted) {
        min(counted, 0) <= room <= counted
      } else {
        room >= 0
      }
  }

  :current(probe) = probing else return saved.room

  // An empty plot's count isn't the register's, and may be an earlier probe's.
  limit = if saved.is_empty() { none } else { saved.room.places }
  places = at_most(probe.places_left(saved, reburials), limit)
  Room { ..saved.room, places, probed: probe.day }
}

fn at_most(places: Int, limit: Int?) -> Int { min(places, limit else places) }
