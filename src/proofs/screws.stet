// Lemmas for the claims about a cleat's screws.
part of screws

proof fn stud_screws_are_in_wood(plan: Plan, bar: Bar) {
  claim every x: Int {
    if is_stud_screw(plan, bar, x) { is_usable_wood(plan, bar, x) }
  }
}

// Runs don't overlap, so the only screws in this one are its own.
proof fn screws_of_run(plan: Plan, bar: Bar, first: Int, last: Int) {
  require is_run_of_wood(plan, bar, first, last)

  claim every x in first..=last {
    is_stud_screw(plan, bar, x) == is_screw_of_run(plan.units, first, last, x)
  }
}
