// All that can be learned from the old register and the staff's findings. Of the new service,
// it knows only the sections, and the days on which graves were probed.
import ./dates { Date, Day }
import ./findings { Finding }
import ./graves { Grave }
import ./people { Reburial }
import ./places { Place, Sections }
import ./probes { Probe, Probing }
import ./problems { Problem, has_problem, is_named }
import ./records { Record, Row, all_at }

pub type Survey {
  pub readonly sections: Sections,
  pub readonly findings: List<Finding>,
  pub readonly probes: Map<Place, Probe>,          // the finding that counts for each grave
  pub readonly saved_probe_days: Map<Place, Day>,  // as the service has them
  pub readonly records: List<Record>,
  pub readonly reburials: Map<Text, Reburial>,
  pub readonly namesakes: Set<Text>,
  pub readonly graves: Map<Place, Grave>,  // each one that could be reconstructed
  pub readonly problems: List<Problem>,
  pub readonly histories: ProofOnly<List<List<Record>>>,
}
  claim people.are_followed(@records, @histories, @reburials, @problems)
  claim @records.all_distinct(record => record.id)
  claim every place, grave in @graves {
    grave.place == place
      and graves.is_counted(grave, probes.probing_of(place, @probes, @saved_probe_days))
      and graves.is_true_to(grave, all_at(place, @records), @reburials)
  }
  claim every place, _ in @graves { all_at(place, @records).size > 0 }
  // A record that can't be placed has a problem, and so has a grave that can't be reconstructed.
  claim every record in @records { records.is_placed(record) or is_named(record, @problems) }
  claim every record in @records {
    if record.location is :exact(place) {
      @graves.has(place) or has_problem(place, @records, @problems)
    }
  }

pub spec fn has_read(all: [Record], found: [Problem], rows: [Row]) -> Bool {
  all.size == rows.size and every i in 0..rows.size {
    all[i].id == rows[i].id
      and all[i].name == rows[i].name
      and (is_named(all[i], found) or records.is_read_in_full(all[i], rows[i]))
  }
}

pub fn Survey.new(
  rows: [Row],
  sections: Sections,
  today: Date,
  staff_findings: [Finding] = [],
  saved_probe_days: Map<Place, Day> = Map(),
) -> Survey {
  proved require rows.all_distinct(row => row.id)
  claim has_read(result.records, result.problems, rows)
  claim every i in 0..rows.size { records.has_marks_of(result.records[i], rows[i], sections) }
  claim every i in 0..rows.size {
    result.records[i].location == sections.locate(rows[i].location)
  }

  claim identical(result.saved_probe_days, saved_probe_days)
  claim probes.are_latest(result.probes, staff_findings, sections)
  claim every i in 0..rows.size {
    records.has_search(
      result.records[i],
      rows[i],
      findings.closed_searches(staff_findings).get(rows[i].id),
    )
  }

  (all, faults) = read_rows(rows, sections, today, findings.closed_searches(staff_findings))
  followed = people.follow(all)
  latest = probes.by_place(staff_findings, sections)
  (reconstructed, conflicts) = reconstruct_all(all, followed.reburials, latest, saved_probe_days)
  Survey {
    sections,
    findings: staff_findings,
    probes: latest,
    saved_probe_days,
    records: all,
    reburials: followed.reburials,
    namesakes: followed.namesakes,
    graves: reconstructed,
    problems: faults + followed.problems + conflicts,
    histories: followed.histories,
  }
}

pub fn Survey.probing(self, place: Place) -> Probing {
  probes.probing_of(place, @probes, @saved_probe_days)
}

fn read_rows(
  rows: [Row],
  sections: Sections,
  today: Date,
  closed: Map<Text, Day>,
) -> (List<Record>, List<Problem>) {
  claim has_read(result.0, result.1, rows)
  claim every i in 0..rows.size { records.has_marks_of(result.0[i], rows[i], sections) }
  claim every i in 0..rows.size { result.0[i].location == sections.locate(rows[i].location) }
  claim every i in 0..rows.size {
    records.has_search(result.0[i], rows[i], closed.get(rows[i].id))
  }

  var all = List<Record>(), found = List<Problem>()
  for row in rows {
    (record, faults) = records.read_row(row, sections, today, closed.get(row.id))
    all.push(record)
    found.append(faults)
  }

  (all, found)
}

fn reconstruct_all(
  all: [Record],
  reburials: Map<Text, Reburial>,
  latest: Map<Place, Probe>,
  saved_probe_days: Map<Place, Day>,
) -> (Map<Place, Grave>, List<Problem>) {
  claim every place, grave in result.0 {
    grave.place == place
      and graves.is_counted(grave, probes.probing_of(place, latest, saved_probe_days))
      and graves.is_true_to(grave, all_at(place, all), reburials)
  }

  claim every place, _ in result.0 { all_at(place, all).size > 0 }
  claim every record in all {
    if record.location is :exact(place) { result.0.has(place) or has_problem(place, all, result.1) }
  }

  var reconstructed = Map<Place, Grave>(), found = List<Problem>()
  by_place = records.by_place(all)
  for place, occupants in by_place {
    invariant every done, _ in by_place {
      _rest.has(done) or reconstructed.has(done) or has_problem(done, all, found)
    }

    probing = probes.probing_of(place, latest, saved_probe_days)
    reconstructed[place] = graves.reconstruct(place, occupants, reburials, probing) catch problem {
      found.push(problem)
      continue
    }
  }

  (reconstructed, found)
}
