fn run_of(ends: (Int, Int)) -> Run { Run { first: ends.0, last: ends.1 } }

test "covers may overlap, touch, be empty and come in any order" {
  covers = [(50, 60), (-5, 2), (20, 29), (55, 57), (30, 31), (41, 40), (99, 200)].map(run_of)
  expect uncovered(run_of((0, 100)), covers) == [(3, 19), (32, 49), (61, 98)].map(run_of)
  expect uncovered(run_of((7, 6)), []).is_empty()
}

type Spot = Int where 0 <= it <= 30

test "runs agree with going through every spot" (ends: List<(Spot, Spot)>, from: Spot, to: Spot) {
  (covers, within) = (ends.map(((first, last)) => Run { first, last }), run_of((from, to)))
  var expected = List<Run>()
  for x in from..=to {
    if covers.any(cover => cover.has(x)) { continue }
    if edit expected.last() is some(run) and run.last == x - 1 {
      run.last = x
    } else {
      expected.push(run_of((x, x)))
    }
  }

  expect uncovered(within, covers) == expected
  everywhere = uncovered(run_of((0, 30)), covers)
  expect first_within(everywhere, within) == expected.first()
  expect last_within(everywhere, within) == expected.last()
}
