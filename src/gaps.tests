// The cases that the models in digging.tests only bound, or seldom draw.
import ./helpers { surveyed }
import ./records { Row }

fn rests(buried: Str, depth: Str = "") -> Row { Row { id: "", buried, depth } }

fn gone(buried: Str, exhumed: Str, depth: Str = "") -> Row {
  Row { ..rests(buried, depth), exhumed, removed_to: "Leeds" }
}

fn room(capacity: Str, burials: [Row]) -> Int? {
  var rows = List<Row>()
  for i, row in burials {
    rows.push(Row { ..row, id: "{i}", name: "Person {i}", location: "A1", capacity })
  }

  register = surveyed(rows)
  expect register.problems.is_empty()
  register.graves.values()[0].room.places
}

test "a grave that nobody rests in has its whole capacity" {
  expect room("2", [gone("1890", "1920"), gone("1900", "")]) == 2
}

test "a reading that overfills the grave leaves no room, and isn't a problem" {
  expect room("2", [gone("", ""), gone("", ""), rests("1900")]) == 0
}

test "a coffin that was lowered makes room for later ones, but lowers no other" {
  lowered = [gone("1890", "1920"), rests("1900", "3")]
  expect room("3", lowered) == 2
  expect room("3", lowered + [rests("1930")]) == 1
  expect room("3", lowered + [rests("1910")]) == 0
  expect room("4", [gone("1890", "1920"), rests("1895"), rests("1900", "3"), rests("1930")]) == 1
}

test "a former coffin's depth can only take room away" {
  expect room("4", [gone("1890", "1920", "2"), rests("1900")]) == 0
  expect room("4", [gone("1890", "1920", "2"), rests("1921")]) == 3
  expect room("4", [gone("1890", "1920", "3"), gone("1890", "1920", "4"), rests("1900")]) == 1
  expect room("4", [gone("1890", "1920"), gone("1900", "1950", "4"), rests("1930")]) == 1
}

test "with no capacity, only a resting coffin's depth gives a count" {
  expect room("", [rests("1880", "4"), gone("1890", "1920"), rests("1900")]) == 1
  expect room("", [gone("1890", "1920", "3"), rests("1900")]) is none
}

test "a coffin with a vague date is only in one place" {
  expect room("5", [gone("1890", "1895"), gone("1900", "1905"), gone("", ""), rests("1930")]) == 2

  // The undated one has to lead from March to October, or nobody is left to reach 1930.
  short_stays = [gone("1890-03", "1890-03"), gone("1890-10", "1890-10")]
  expect room("6", short_stays + [gone("1890", "1950"), gone("", "1890-10"), rests("1930")]) == 1
  expect room("6", short_stays + [gone("", "1950"), gone("", "1890-10"), rests("1930")]) == 1
}

test "the search goes as in the worked example at the top of gaps.stet" {
  coffins: List<Coffin> = [
    Coffin { id: "Ann", role: :other, buried: "1890", depth: none, gone_by: "1895" },
    Coffin { id: "Bob", role: :other, buried: "1900", depth: none, gone_by: "1905" },
    Coffin { id: "Una", role: :other, buried: "", depth: none },
    Coffin { id: "Cy", role: :top, buried: "1930", depth: none },
  ]
  piles = pile_up(coffins, 5).flat_map(it => {
    it.piles.map((spent, left) => "{it.date}|{spent.map(i => coffins[i].id).join(" ")}|{left}")
  })

  expect piles == ["||4", "1890||3", "1900||3", "1900|Una|2", "1930||3", "1930|Una|2"]

  expect room("5", [gone("1890", "1895"), gone("1900", "1950"), gone("", ""), rests("1930")]) == 1
}

test "someone who's reburied in the same grave doesn't lie on their own coffin" {
  first = Row { id: "1", name: "Ann", location: "A1", buried: "1890", capacity: "2" }
  second = Row { ..first, id: "2", buried: each("1920", "1890", ""), reburial_of: "1" }
  expect surveyed([first, second]).graves.values()[0].room.places == 1
}

test "a grave may be dug for any number" {
  expect room("{Int.max_value()}", [gone("1890", ""), rests("1900")]) == Int.max_value() - 2
}
