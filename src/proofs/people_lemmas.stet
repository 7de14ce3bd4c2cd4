// What holds while reburials are being linked and traced.
part of people

// Each reburial joins two records, of which the later names the earlier.
spec fn are_links(reburials: Map<Text, Reburial>, by_id: Map<Text, Record>) -> Bool {
  every id, next in reburials {
    by_id.has(id) and by_id.get(next.id) is some(later) and later.reburial_of == id
  }
}

spec fn is_later(id: Text, reburials: Map<Text, Reburial>) -> Bool {
  any _, next in reburials { next.id == id }
}

// A record is only traced after the one that it's a reburial of.
spec fn is_traced_in_order(traced: Set<Text>, reburials: Map<Text, Reburial>) -> Bool {
  every id, next in reburials { traced.has(id) or not traced.has(next.id) }
}

spec fn is_in_any(record: Record, histories: [List<Record>]) -> Bool {
  any history in histories { history.has(record) }
}

spec fn has_id(history: [Record], id: Text) -> Bool {
  any record in history { record.id == id }
}

spec fn is_traced(history: [Record], all: [Record], reburials: Map<Text, Reburial>) -> Bool {
  is_chain(history, all, reburials) and not is_later(history[0].id, reburials)
}

spec fn is_mention_of(mention: Mention, person: Int, history: [Record], record: Record) -> Bool {
  mention.person == person
    and mention.name == Name(record.name)
    and mention.lifetime == lifetime(record)
    and mention.is_marked == history.any(it => it.is_namesake)
}

// Whether each of a history's first `count` records is listed under its name.
spec fn are_mentioned(
  history: [Record],
  count: Int,
  person: Int,
  by_name: Map<List<u8>, List<Mention>>,
) -> Bool {
  every step, record in history {
    step >= count
      or (by_name.get(Name(record.name).key) is some(mentions)
        and any mention in mentions { is_mention_of(mention, person, history, record) })
  }
}

spec fn are_reported(done: [Mention], mentions: [Mention], reported: Set<Size>) -> Bool {
  every one in done {
    reported.has(one.person) or every other in mentions { not may_be_duplicates(one, other) }
  }
}

proof fn all_duplicates_are_reported(
  histories: [List<Record>],
  by_name: Map<List<u8>, List<Mention>>,
  reported: Set<Size>,
  found: [Problem],
) {
  require every person, history in histories {
    are_mentioned(history, history.size, person, by_name)
  }

  require every _, mentions in by_name { are_reported(mentions, mentions, reported) }
  require every person in reported {
    person < histories.size and is_troubled(histories[person], found)
  }

  claim reports_duplicates(histories, found)

  prove every p in 0..histories.size {
    every q in 0..histories.size {
      p == q
        or not may_be_one_person(histories[p], histories[q])
        or is_troubled(histories[p], found)
    }
  } by {
    prove are_mentioned(histories[p], histories[p].size, p, by_name)
    prove are_mentioned(histories[q], histories[q].size, q, by_name)
  }
}
