// Burials whose graves nobody could find.
import format
import json { Json }
import ./graves { Burial }
import ./people { Reburial }
import ./places { Area, Sections }
import ./records { Record }

// A burial on the new service's untraced list, with its location as it was typed.
pub data Entry is Json { burial: format.Flat<Burial>, location: Text = "" }

pub fn Entry.id(self) -> Text { @burial.value.record }

pub fn entry_of(record: Record, reburials: Map<Text, Reburial>) -> Entry {
  search = record.search else panic("the record is untraced")
  Entry { burial: format.Flat(graves.burial_of(record, reburials)), location: search.location }
}

// Wherever their saved locations could mean.
pub fn areas_of(entries: [Entry], sections: Sections) -> List<Area> {
  entries.flat_map(entry => sections.locate(entry.location).areas())
}
