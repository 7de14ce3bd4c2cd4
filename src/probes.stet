// The room that staff measured with a rod, and what's left of it.
import ./dates { Day }
import ./findings { Finding, Places }
import ./graves { Burial, Grave, Room }
import ./people { Reburial }
import ./places { Place, Sections }

pub data Probe { day: Day, places: Places }

// What a run knows of one grave's probes.
pub type Probing =
  | unprobed
  | current(Probe)
  | missing(day: Day, older: Probe?)  // the service has this day, and no finding is as recent

pub fn probing_of(place: Place, latest: Map<Place, Probe>, saved_days: Map<Place, Day>) -> Probing {
  found: Probe? = copy latest.get(place)
  if saved_days.get(place) is some(day) and not (found is some(probe) and probe.day >= day) {
    return :missing(day, found)
  }

  if found is some(probe) { :current(probe) } else { :unprobed }
}

pub fn Probing.day(self) -> Day? {
  match self {
    :unprobed => none
    :current(probe) => probe.day
    :missing(day, _) => day
  }
}

// Whether the room has the latest probe's day, and no more places than a current probe allows.
pub spec fn Probing.allows(self, room: Room, resting: [Burial]) -> Bool {
  room.probed == @day()
    and if self is :current(probe) { room.places is some(count) and probe.allows(count, resting) }
}

// Whether each grave that's been probed has its latest finding, and of that day's the lowest.
pub spec fn are_latest(latest: Map<Place, Probe>, found: [Finding], sections: Sections) -> Bool {
  opaque
  every finding in found {
    if finding.kind is :probed(count) and finding.grave(sections) is some(place) {
      latest.get(place) is some(probe)
        and (probe.day > finding.day or (probe.day == finding.day and probe.places <= count))
    }
  }
    and every place, probe in latest {
      any finding in found {
        finding.grave(sections) == place
          and finding.day == probe.day
          and finding.kind == :probed(probe.places)
      }
    }
}

pub fn by_place(found: [Finding], sections: Sections) -> Map<Place, Probe> {
  claim are_latest(result, found, sections)

  var latest = Map<Place, Probe>()
  for finding in found {
    :probed(count) = finding.kind else continue
    place = finding.grave(sections) else continue
    if latest.get(place) is some(other)
        and (other.day > finding.day or (other.day == finding.day and other.places <= count)) {
      continue
    }

    latest[place] = Probe { day: finding.day, places: count }
  }

  latest
}

// No more places than the rod found, less those who rest in the grave and may have come since.
pub spec fn Probe.allows(self, count: Int, resting: [Burial]) -> Bool {
  count <= 0 or count <= @places - resting.count(burial => not dates.is_before(burial.buried, @day))
}

pub fn Probe.places_left(self, grave: Grave, reburials: Map<Text, Reburial>) -> Int {
  claim @allows(result, grave.burials)
  claim result >= 0

  // Someone who came since and has gone again may have left a gap, which isn't room.
  used = grave.burials.count(burial => not dates.is_before(burial.buried, @day))
    + grave.former_burials.count(burial => not @is_after_former(burial, reburials))
  max(@places - used, 0)
}

fn Probe.is_after_former(self, burial: Burial, reburials: Map<Text, Reburial>) -> Bool {
  dates.is_before(burial.buried, @day)
    or dates.is_before(burial.exhumed, @day)
    or (reburials.get(burial.record) is some(next) and dates.is_before(next.buried, @day))
}
