import ./helpers { records_of }
import ./records { Row }

// Each is a burial's date and depth. The records' ids count from 0.
fn buried(burials: [(Str, Str)]) -> List<Record> {
  var rows = List<Row>()
  for i, (date, depth) in burials {
    rows.push(Row { id: "{i}", location: "A1", buried: date, depth })
  }

  records_of(rows)
}

fn order(burials: [(Str, Str)]) -> Text { stack(buried(burials)).map(it => it.id).join(" ") }

test "the earliest burial is the deepest" {
  expect order([("1920", ""), ("1890-11", ""), ("1890-03-14", "")]) == "2 1 0"
}

test "a year that's shared needs depths to decide it" {
  expect order([("1890", ""), ("1890-03-14", "")]) fails :several_orders(_)
  expect order([("1890", "1"), ("1890-03-14", "2")]) == "1 0"
  expect order([("", "3"), ("1900", ""), ("1890", "2")]) == "0 2 1"
}

test "depths and dates that disagree give no order" {
  expect order([("1890", "1"), ("1900", "2")]) fails :no_order(_)
  expect order([("1890", "1"), ("1900", ""), ("1910", ""), ("", "2")]) == "3 0 1 2"
  expect order([("1890", "1"), ("1900", "3"), ("", "2")]) fails :no_order(_)
}

test "room is what's left above the top coffin" {
  expect free_places(buried([("1890", "")]), 3) == 2
  expect free_places(buried([("1890", "1")]), 3) == 0
  expect free_places(buried([("1890", "3"), ("1900", "")]), none) == 1
  expect free_places(buried([("1890", "")]), none) is none
  expect free_places(buried([("1890", ""), ("1900", "")]), 1) fails :overfull
  expect free_places(buried([("1890", "3"), ("1900", ""), ("1910", "2")]), none) fails :overfull
}

// `first` and `last` are the months that the date could be in.
table When | date: Str | first: Int | last: Int {
  unknown  | ""        | 0          | 99
  year     | "1890"    | 1          | 12
  march    | "1890-03" | 3          | 3
  may      | "1890-05" | 5          | 5
  later    | "1891"    | 13         | 24
}

type Depth = Int where 1 <= it <= 4
data Coffin { when: When, depth: Depth? }
type Coffins = List<Coffin> where it.size <= 4

fn permutations(size: Int) -> List<List<Int>> {
  if size == 0 { return [[]] }
  var all = List<List<Int>>()
  for shorter in permutations(size - 1) {
    for at in 0..size { all.push(shorter[..at] + [size - 1] + shorter[at..]) }
  }

  all
}

fn is_possible(coffins: [Coffin], deepest_first: [Int]) -> Bool {
  for i, upper in deepest_first {
    for lower in deepest_first[..i] {
      if coffins[upper].when.last < coffins[lower].when.first { return false }
      if (coffins[upper].depth else 0) > (coffins[lower].depth else 9) { return false }
    }
  }

  true
}

test "an order is given exactly when it's the only possible one" (coffins: Coffins) {
  depths = coffins.map(coffin => coffin.depth.map(depth => "{depth}") else "")
  var burials = List<(Str, Str)>()
  for i, coffin in coffins { burials.push((coffin.when.date, depths[i])) }

  match permutations(coffins.size).filter(it => is_possible(coffins, it)) {
    [only] => expect order(burials) == only.map(i => "{i}").join(" ")
    else => expect order(burials) fails :no_order(_) | :several_orders(_)
  }
}
