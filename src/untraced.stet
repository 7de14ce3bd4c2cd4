// Burials whose graves nobody could find.
import format
import json { Json }
import ./dates { Date }
import ./graves { Burial }
import ./people { Reburial }
import ./places { Area, Place, Sections }
import ./records { Record, Search }

// A burial on the new service's untraced list, with its location as it was typed.
pub data Entry is Json { burial: format.Flat<Burial>, location: Text = "" }

pub fn Entry.id(self) -> Text { @burial.value.record }

pub fn entry_of(record: Record, reburials: Map<Text, Reburial>) -> Entry {
  search = record.search else panic("the record is untraced")
  Entry { burial: format.Flat(graves.burial_of(record, reburials)), location: search.location }
}

// Wherever their saved locations could mean.
pub fn areas_of(entries: [Entry], sections: Sections) -> List<Area> {
  entries.flat_map(entry => sections.locate(entry.location).areas())
}

// Where an untraced burial might be, and when it counts as made.
pub data Loss { areas: List<Area>, buried: Date }

pub fn loss_of(record: Record) -> Loss? {
  search = try record.search
  Loss { areas: record.location.areas(), buried: counts_as_buried(record, search) }
}

pub fn counts_as_buried(record: Record, search: Search) -> Date {
  if record.buried != "" { return record.buried }

  // Nobody is buried before they die, whatever day the finding was given.
  if dates.is_before(search.closed, record.died) { record.died } else { search.closed }
}

pub fn Entry.loss(self, sections: Sections) -> Loss {
  Loss { areas: sections.locate(@location).areas(), buried: @burial.value.buried }
}

// For each area, the `dates.end_key` of the last untraced burial that might be in it.
pub type Losses { last_in: Map<Area, Text> }

pub fn Losses.new(all: [Loss]) -> Losses {
  var last_in = Map<Area, Text>()
  for loss in all {
    end = dates.end_key(loss.buried)
    for area in loss.areas {
      if not (last_in.get(area) is some(last) and last >= end) { last_in[area] = end }
    }
  }

  Losses { last_in }
}

// Whether each one that might be in this grave was certainly before the date.
pub fn Losses.are_before(self, place: Place, date: Date) -> Bool {
  @is_before(Area {}, date)
    and @is_before(Area { section: place.section }, date)
    and @is_before(Area { number: place.number }, date)
    and @is_before(place.area(), date)
}

fn Losses.is_before(self, area: Area, date: Date) -> Bool {
  if @last_in.get(area) is some(end) { end < date } else { true }
}
