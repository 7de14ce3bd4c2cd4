// Finds how high a grave's top coffin lies, when others have been taken out from under it.
//
// A coffin lies on those that were there when it was buried, so the top one ends a chain of
// burials, each made before the last had gone. Vague dates allow many chains, and the tallest
// counts. Nothing is lost by making each burial as early as it can be, so the only days to try are
// the first days of the burials' own dates.
//
// The search has a stage for each of those days. There, the coffins that can be buried on it go on
// the floor, or on a pile from an earlier stage. That pile needs a *support*: a coffin that could
// have topped it and still be there. A support whose date fits this day too is *spent*. It has been
// used lower down, so it can't also top the new pile.
//
// Take a grave for five. Ann lay in it from 1890 to 1895, and Bob from 1900 to 1905. Una was buried
// and taken out at no known dates, and Cy has rested there since 1930.
//
//   Stage    Pile, from the floor   Support   Spent   Room
//   no date  Una                                      4
//   1890     Ann and Una                              3
//   1900     Bob and Una                              3
//            Ann, Una, Bob          Una       Una     2
//   1930     Cy and Una                               3
//            Ann or Bob, Una, Cy    Una       Una     2
//
// Cy can't go on Ann, Una and Bob, since Bob had gone and Una is spent. So the room is 2. Had Bob
// stayed until 1950, he could have been Cy's support, and it would be 1.
import ./dates { Date }
import ./people { Reburial }
import ./records { Layers, Record }

// A `settled` coffin rests at or below one whose depth is recorded. It may have been lowered, so it
// takes up a place, but doesn't hold a later coffin at the height where it was first put.
type Role = top | settled | other

data Coffin {
  id: Text,
  role: Role,
  buried: Date,
  depth: Int?,
  gone_by: Date = "",  // empty if it's still there, or nobody knows
  reburied_as: Text? = none,
}

// Whether it can join a pile on the first day of `date`.
fn Coffin.can_join(self, date: Date) -> Bool {
  if @role == :settled { return @buried <= date }
  dates.is_within(date, @buried) and not dates.is_before(@gone_by, date)
}

// Someone who's reburied in the same grave doesn't lie on their own coffin.
fn Coffin.can_hold_up(self, upper: Coffin) -> Bool {
  upper.id != @id
    and upper.id != @reburied_as
    and not dates.is_before(upper.buried, @buried)
    and not dates.is_before(@gone_by, upper.buried)
}

// The least room above a pile, for each set of coffins that it has spent. The search refers to
// coffins by their indexes.
type Piles = Map<List<Size>, Int>

// The first day of a date, who can join a pile on it, and the piles that they can make.
data Stage { date: Date, joiners: List<Size> = [], piles: Piles = Map() }

// Returns none if those who have left put no limit on the room.
pub fn room_above_top(
  capacity: Layers?,
  stacked: [Record],
  former: [Record],
  reburials: Map<Text, Reburial>,
) -> Int? {
  claim if result is some(room) { room >= 0 }

  // An empty grave keeps all of its room, and the top coffin's own depth is believed.
  claim if stacked.is_empty() or stacked[stacked.size - 1].depth is not none { result is none }

  top = try stacked.last()
  if top.depth is not none or former.is_empty() { return none }

  all = resting_coffins(stacked, capacity) + former.map(record => former_coffin(record, reburials))

  // With no capacity and no depth, nobody knows how high any pile is.
  if capacity is none and all.all(coffin => coffin.depth is none) { return none }

  // One that nobody could have been buried on plays no part.
  coffins = all.filter(coffin => coffin.role != :other or all.any(it => coffin.can_hold_up(it)))

  // On any one day, those whose depths are known are buried first, and the rest on top of them.
  stages = pile_up(coffins.sorted_by(coffin => -(coffin.depth else 0)), capacity)
  rooms = stages
    .filter(stage => dates.is_within(stage.date, top.buried))
    .flat_map(stage => stage.piles.values())

  // With no capacity, it may be that no coffin whose depth is known could lie under the top one.
  least = try rooms.min()
  max(least, 0)
}

// With no capacity, the count comes from a depth or a probe, and the floor could be anywhere.
fn floor_of(capacity: Layers?) -> Int { capacity else Int.max_value() }

fn resting_coffins(stacked: [Record], capacity: Layers?) -> List<Coffin> {
  highest_known = stacked.find_last_where(record => record.depth is not none)
  var coffins = List<Coffin>(), room = floor_of(capacity)
  for i, record in stacked {
    var coffin = Coffin { id: record.id, role: :other, buried: record.buried, depth: none }
    if i == stacked.size - 1 {
      coffin.role = :top
    } else if highest_known is some(highest) and i <= highest {
      depth: Int = record.depth else room
      coffin = Coffin { ..coffin, role: :settled, depth }
      room = depth - 1
    }

    coffins.push(coffin)
  }

  coffins
}

fn former_coffin(record: Record, reburials: Map<Text, Reburial>) -> Coffin {
  reburial = reburials.get(record.id)
  Coffin {
    id: record.id,
    role: :other,
    buried: record.buried,
    depth: record.depth,
    gone_by: if record.exhumed == "" { reburial?.buried else "" } else { record.exhumed },
    reburied_as: reburial?.id,
  }
}

fn pile_up(coffins: [Coffin], capacity: Layers?) -> List<Stage> {
  var stages = List<Stage>()
  for date in Set.of(coffins.map(coffin => coffin.buried)).keys().sorted() {
    var stage = Stage { date }
    for i, coffin in coffins {
      if coffin.can_join(date) { stage.joiners.push(i) }
    }

    // A pile whose height nobody knows limits nothing, and there can be very many of them.
    if capacity is not none or stage.joiners.any(i => coffins[i].depth is not none) {
      stage.piles[[]] = room_above(coffins, stage.joiners, floor_of(capacity))
    }

    for supports, piles in stage.piles_by_support(stages, coffins) {
      for spent, room in piles {
        for support in worth_trying(coffins, supports.filter(i => not spent.has(i)), date) {
          keep_tallest(
            edit stage.piles,
            stage.joiners.filter(i => i == support or spent.has(i)),
            room,
          )
        }
      }
    }

    drop_outdone(edit stage.piles)
    stages.push(stage)
  }

  stages
}

// Adds this stage's burials to each earlier pile. The key has the coffins that could be that pile's
// support. In the example's 1930, that's just Una, for every pile.
fn Stage.piles_by_support(self, stages: [Stage], coffins: [Coffin]) -> Map<List<Size>, Piles> {
  var found = Map<List<Size>, Piles>()
  for earlier in stages {
    // Those who could have joined the earlier pile are counted in it already.
    arrivals = @joiners.filter(i => coffins[i].buried > earlier.date)
    supports = earlier.joiners.filter(i => {
      coffins[i].role == :other
        and not dates.is_before(coffins[i].gone_by, @date)
        and arrivals.any(upper => coffins[i].can_hold_up(coffins[upper]))
    })

    edit piles = found.get_or_insert(supports, Map())
    for spent, room in earlier.piles {
      keep_tallest(edit piles, spent, room_above(coffins, arrivals, room))
    }
  }

  found
}

fn keep_tallest(edit piles: Piles, spent: [Size], room: Int) {
  edit least = piles.get_or_insert(spent, room)
  least = min(least, room)
}

// A pile is of no use if another leaves no more room, and has spent only some of the same coffins.
fn drop_outdone(edit piles: Piles) {
  all = copy piles
  piles.retain((spent, room) => {
    not all.any(
      (fewer, other_room) => other_room <= room
        and fewer.size < spent.size
        and fewer.all(i => spent.has(i))
    )
  })
}

// Each support that's spent makes another pile to follow, so this picks as few as it can. One that
// can't be buried on `date` isn't spent, and nothing beats that: if Bob were still there in the
// example's 1930, Una needn't be tried. Otherwise, of those with the same date, it spends the first
// to leave, and keeps the ones that could support a later burial.
fn worth_trying(coffins: [Coffin], supports: [Size], date: Date) -> List<Size> {
  if supports.first_where(i => not coffins[i].can_join(date)) is some(support) { return [support] }
  supports
    .group_by(i => coffins[i].buried)
    .values()
    .filter_map(alike => alike.min_by(i => dates.end_key(coffins[i].gone_by)))
}

// Never below 0, so that all piles which reach the surface are as tall as each other.
fn room_above(coffins: [Coffin], deepest_first: [Size], room_below: Int) -> Int {
  var room = room_below
  for i in deepest_first { room = min(room, coffins[i].depth else room) - 1 }
  max(room, 0)
}
