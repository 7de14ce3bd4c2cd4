// What holds while reburials are being linked and traced.
part of people

// Each reburial joins two records, of which the later names the earlier.
spec fn are_links(reburials: Map<Text, Reburial>, by_id: Map<Text, Record>) -> Bool {
  every id, next in reburials {
    by_id.has(id) and by_id.get(next.id) is some(later) and later.reburial_of == id
  }
}

spec fn is_later(id: Text, reburials: Map<Text, Reburial>) -> Bool {
  any _, next in reburials { next.id == id }
}

// A record is only traced after the one that it's a reburial of.
spec fn is_traced_in_order(traced: Set<Text>, reburials: Map<Text, Reburial>) -> Bool {
  every id, next in reburials { traced.has(id) or not traced.has(next.id) }
}

spec fn is_in_any(record: Record, histories: [List<Record>]) -> Bool {
  any history in histories { history.has(record) }
}

spec fn has_id(history: [Record], id: Text) -> Bool {
  any record in history { record.id == id }
}

spec fn is_traced(history: [Record], all: [Record], reburials: Map<Text, Reburial>) -> Bool {
  is_chain(history, all, reburials) and not is_later(history[0].id, reburials)
}
