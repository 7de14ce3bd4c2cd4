// All that can be learned from the old register alone.
import ./dates { Date }
import ./graves { Grave }
import ./people { Reburial }
import ./places { Place, Sections }
import ./problems { Problem }
import ./records { Record, Row }

pub data Survey {
  records: List<Record>,
  reburials: Map<Text, Reburial>,
  graves: Map<Place, Grave>,  // each one that could be reconstructed
  problems: List<Problem>,
}

// No two rows may have the same id.
pub fn Survey.new(rows: [Row], sections: Sections, today: Date) -> Survey {
  var all = List<Record>(), found = List<Problem>()
  for row in rows {
    (record, faults) = records.read_row(row, sections, today)
    all.push(record)
    found.append(faults)
  }

  followed = people.follow(all)
  found.extend(followed.problems)

  var reconstructed = Map<Place, Grave>()
  for place, occupants in records.by_place(all) {
    reconstructed[place] = graves.reconstruct(place, occupants, followed.reburials) catch problem {
      found.push(problem)
      continue
    }
  }

  Survey { records: all, reburials: followed.reburials, graves: reconstructed, problems: found }
}
