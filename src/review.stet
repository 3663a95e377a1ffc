// What the installer should be told about each picture, on the screen and in the drilling list.
import ./drilling { Obstacle }
import ./plan { Plan }

pub type Problem = blocked(Obstacle) | needs_studs

// The most serious come first.
pub fn problems(plan: Plan, index: Size) -> List<Problem> {
  require index < plan.pictures.size

  hanging = drilling.hanging(plan, plan.pictures[index])
  var found = List<Problem>()
  if hanging.obstacle is some(obstacle) { found.push(:blocked(obstacle)) }
  if hanging.needs_studs { found.push(:needs_studs) }
  found
}

pub fn Problem.message(self, plan: Plan) -> Text {
  match self {
    :blocked(:edge_of_wall) => "DO NOT DRILL: a hook would be off the wall."
    :blocked(:area(name)) => "DO NOT DRILL: a hook would be in a no-drill area ({name})."
    :needs_studs =>
      "HEAVY: over {plan.units.weight(plan.wall.weight_limit)}, and not every hook meets a stud."
  }
}
