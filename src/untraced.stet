// Burials whose graves nobody could find.
import format
import json { Json }
import ./dates { Date }
import ./graves { Burial }
import ./holds
import ./people { Reburial }
import ./places { Area, Place, Sections }
import ./records { Record, Search }

// A burial on the new service's untraced list, with its location as it was typed.
pub data Entry is Json { burial: format.Flat<Burial>, location: Text = "" }

pub fn Entry.id(self) -> Text { @burial.value.record }

pub fn entry_of(record: Record, reburials: Map<Text, Reburial>) -> Entry {
  search = record.search else panic("the record is untraced")
  Entry { burial: format.Flat(graves.burial_of(record, reburials)), location: search.location }
}

// Wherever its location could mean.
pub fn Entry.areas(self, sections: Sections) -> List<Area> { sections.locate(@location).areas() }

pub fn areas_of(entries: [Entry], sections: Sections) -> List<Area> {
  entries.flat_map(entry => entry.areas(sections))
}

// Where an untraced burial might be, and when it counts as made.
pub data Loss { areas: List<Area>, buried: Date }

pub fn loss_of(record: Record) -> Loss? {
  search = try record.search
  Loss { areas: record.location.areas(), buried: counts_as_buried(record, search) }
}

pub fn counts_as_buried(record: Record, search: Search) -> Date {
  claim if record.buried != "" {
    result == record.buried
  } else {
    result == search.closed or dates.is_before(search.closed, result)
  }

  if record.buried != "" { return record.buried }

  // Nobody is buried before they die, whatever day the finding was given.
  if dates.is_before(search.closed, record.died) { record.died } else { search.closed }
}

pub fn Entry.loss(self, sections: Sections) -> Loss {
  Loss { areas: @areas(sections), buried: @burial.value.buried }
}

// For each area, the date of the last untraced burial that might be in it.
pub type Losses { last_in: Map<Area, Date> }

pub fn Losses.new(all: [Loss]) -> Losses {
  claim every place: Place {
    every date: Date {
      every loss in all {
        if result.are_before(place, date) and holds.includes(loss.areas, place) {
          dates.is_before(loss.buried, date)
        }
      }
    }
  }

  var losses = Losses { last_in: Map() }
  for at, loss in all {
    invariant every done in all[..at] {
      every area in done.areas { losses.allow_for(area, done.buried) }
    }

    losses.add(loss)
  }

  losses
}

spec fn Losses.allow_for(self, area: Area, buried: Date) -> Bool {
  @last_in.get(area) is some(last) and every date: Date {
    not dates.is_before(last, date) or dates.is_before(buried, date)
  }
}

fn Losses.add(edit self, loss: Loss) {
  claim every area in loss.areas { @allow_for(area, loss.buried) }
  claim every area, last in (old self).last_in { @allow_for(area, last) }

  for area in loss.areas {
    @last_in[area] = dates.last_to_end(@last_in.get(area) else loss.buried, loss.buried)
  }
}

// Whether each one that might be in this grave was certainly before the date.
pub fn Losses.are_before(self, place: Place, date: Date) -> Bool {
  @is_before(Area {}, date)
    and @is_before(Area { section: place.section }, date)
    and @is_before(Area { number: place.number }, date)
    and @is_before(place.area(), date)
}

fn Losses.is_before(self, area: Area, date: Date) -> Bool {
  if @last_in.get(area) is some(last) { dates.is_before(last, date) } else { true }
}
