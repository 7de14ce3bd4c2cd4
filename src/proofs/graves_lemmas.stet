// Carries what's proved of a stack of records over to the burials that are copied from it.
part of graves

spec fn copies_each(burials: [Burial], from: [Record]) -> Bool {
  burials.size == from.size and every i in 0..from.size { is_copy(burials[i], from[i]) }
}

proof fn nothing_is_lost(burials: [Burial], from: [Record], records: [Record]) {
  require copies_each(burials, from), from.size == records.size
  require every record in from { records.has(record) }
  require every record in records { from.has(record) }
  claim are_copies(burials, records)
}

proof fn order_is_kept(burials: [Burial], stacked: [Record], records: [Record]) {
  require copies_each(burials, stacked)
  require every record in stacked { records.has(record) }
  require every i in 1..stacked.size { layers.is_below(stacked[i - 1], stacked[i]) }
  require every j in 0..stacked.size {
    every i in 0..j { not layers.is_below(stacked[j], stacked[i]) }
  }

  claim is_in_order(burials, records)
}

proof fn count_is_kept(places: Int?, burials: [Burial], stacked: [Record], records: [Record]) {
  require copies_each(burials, stacked)
  require every record in stacked { records.has(record) }
  require every i in 0..stacked.size { layers.fits_above(stacked[i], stacked.size - 1 - i, places) }
  require every record in records {
    if record.capacity is some(limit) { places is some(room) and 0 <= room <= limit - stacked.size }
  }

  claim has_space_for(places, burials, records)
}
