// Sets of spots along a level line. They're kept as runs, so that a long one costs no more than a
// short one.

// The spots from `first` to `last`, which are none if `first` is greater.
pub data Run { first: Int, last: Int }

pub fn Run.has(self, x: Int) -> Bool { @first <= x <= @last }

pub fn Run.shared_with(self, other: Run) -> Run {
  Run { first: max(@first, other.first), last: min(@last, other.last) }
}

// The unbroken runs of the spots in `within` that aren't in any of `covers`, from left to right.
pub fn uncovered(within: Run, covers: [Run]) -> List<Run> {
  claim are_apart(result)
  claim every x: Int { is_in(result, x) == (within.has(x) and not is_in(covers, x)) }

  near = covers.filter(cover => max(cover.first, within.first) <= min(cover.last, within.last))
  in_order = near.sorted_by(cover => cover.first)

  var gaps = List<Run>(), next = within.first
  for at, cover in in_order {
    invariant within.first <= next and every i in 0..at { in_order[i].last < next }
    invariant every x: Int {
      is_in(gaps, x) == (within.has(x) and x < next and not is_in(in_order, x))
    }

    if next < cover.first { gaps.push(Run { first: next, last: cover.first - 1 }) }
    next = max(next, cover.last + 1)
  }

  if next <= within.last { gaps.push(Run { first: next, last: within.last }) }
  gaps
}

// The leftmost unbroken run of the spots that are in both `runs` and `within`.
pub fn first_within(runs: [Run], within: Run) -> Run? {
  proved require are_apart(runs)

  claim every x in within.first..=within.last {
    if is_in(runs, x) { result is some(run) and run.first <= x }
  }

  claim if result is some(run) { is_unbroken(runs, within, run) }

  run = (try runs.get(runs.partition_point(run => run.last < within.first))).shared_with(within)
  if run.first <= run.last { run } else { none }
}

// The rightmost one.
pub fn last_within(runs: [Run], within: Run) -> Run? {
  proved require are_apart(runs)

  claim every x in within.first..=within.last {
    if is_in(runs, x) { result is some(run) and x <= run.last }
  }

  claim if result is some(run) { is_unbroken(runs, within, run) }

  run = (try runs.get(runs.partition_point(run => run.first <= within.last) - 1)).shared_with(
    within
  )
  if run.first <= run.last { run } else { none }
}

// The claims' terms.

pub spec fn is_in(runs: [Run], x: Int) -> Bool {
  any run in runs { run.first <= x <= run.last }
}

// Says that the runs go from left to right, that none is empty and that no two touch.
pub spec fn are_apart(runs: [Run]) -> Bool {
  every j in 0..runs.size {
    runs[j].first <= runs[j].last and every i in 0..j { runs[i].last + 1 < runs[j].first }
  }
}

// Says that `run` is in both `runs` and `within`, and couldn't be any longer.
pub spec fn is_unbroken(runs: [Run], within: Run, run: Run) -> Bool {
  within.first <= run.first <= run.last <= within.last
    and (every x in run.first..=run.last { is_in(runs, x) })
    and (run.first == within.first or not is_in(runs, run.first - 1))
    and (run.last == within.last or not is_in(runs, run.last + 1))
}
