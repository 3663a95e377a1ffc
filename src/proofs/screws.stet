// Lemmas for the claims about a cleat's screws.
part of screws

proof fn stud_screws_are_in_wood(plan: Plan, bar: Bar) {
  claim every x: Int {
    if is_stud_screw(plan, bar, x) { is_usable_wood(plan, bar, x) }
  }
}

// Runs don't overlap, so the only screws in this one are its own.
proof fn screws_of_run(plan: Plan, bar: Bar, first: Int, last: Int) {
  require is_run_of_wood(plan, bar, first, last)

  claim every x in first..=last {
    is_stud_screw(plan, bar, x) == is_screw_of_run(plan.units, first, last, x)
  }
}

// Moving pictures doesn't change what holds a bar.
pub proof fn pictures_dont_matter(a: Plan, b: Plan, bar: Bar) {
  require a.units == b.units, a.wall == b.wall, a.studs == b.studs, a.areas == b.areas

  claim is_held(a, bar) == is_held(b, bar)

  prove every x: Int { is_wood_at(a, x) == is_wood_at(b, x) }
  prove every x: Int { is_usable(a, bar, x) == is_usable(b, bar, x) }
  prove every x: Int { is_stud_screw(a, bar, x) == is_stud_screw(b, bar, x) }
}
