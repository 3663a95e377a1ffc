// The state of the interface, and what the installer can do to it. This module knows nothing about
// keys or the screen.
import ./drawing { Zoom }
import ./plan { Item, Plan }

pub type App {
  pub readonly plan: Plan,
  pub readonly selected: Item? = none,
  pub readonly zoom: Zoom = 0,
}

pub fn App.new(take plan: Plan) -> App { App { selected: plan.items().first(), plan } }

// Steps through the pictures, then the no-drill areas and then the studs.
pub fn App.select_next(edit self, direction: Int) {
  items = @plan.items()
  at = items.find(@selected else return) else panic("the selection is in the plan")
  @selected = items[(at + direction).floor_mod(items.size)]
}

pub fn App.zoom_by(edit self, levels: Int) {
  if Zoom.of(@zoom + levels) is some(zoom) { @zoom = zoom }
}
