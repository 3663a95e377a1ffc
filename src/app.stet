// The state of the interface, and what the installer can do to it. This module knows nothing about
// keys or the screen.
import ./arranging { can_move, have_moved }
import ./drawing { Zoom }
import ./drilling { can_be_drilled, is_borne_by_studs }
import ./editors { Editor, Outcome, Subject }
import ./geometry { Point }
import ./groups
import ./plan { Item, Plan, Refusal, is_sound }
import ./review
import ./stud_search
import ./units { ticks_per_inch }

// How far an arrow key moves something, in ticks.
table Step | metric: Int | imperial: Int {
  fine     | 1           | ticks_per_inch / 16
  small    | 10          | ticks_per_inch / 2
  medium   | 50          | 2 * ticks_per_inch
  large    | 250         | 12 * ticks_per_inch
}

// What an undo brings back. The selection and the marks are positions in the plan's lists, so they
// have to go with it.
type Version { plan: Plan, selected: Item?, marked: List<Size> }
  claim is_sound(@plan)

pub type Page = wall | list | help

pub type App {
  pub readonly plan: Plan,
  pub readonly selected: Item? = none,
  // The pictures that are marked to move together.
  pub readonly marked: List<Size> = [],
  pub readonly zoom: Zoom = 0,
  pub page: Page = :wall,
  // Whether the drilling list is to be printed once the screen has closed.
  pub wants_printout: Bool = false,
  // The form that's open.
  pub editor: Editor? = none,
  // Why the last key did nothing, if it was refused, or what else an edit moved.
  pub notice: Text = "",
  step: Step = :medium,
  past: List<Frozen<Version>> = [],
  future: List<Frozen<Version>> = [],
  // A run of nudges to the same things is undone as one.
  is_nudging: Bool = false,
}
  // Whatever is done or undone, groups are even, numbers are distinct and frames are on the wall.
  claim is_sound(@plan)

pub fn App.new(take plan: Plan) -> App {
  proved require is_sound(plan)

  App { selected: plan.items().first(), plan }
}

// Every change to the plan goes through here, so one that's refused leaves no trace.
fn App.change<E>(edit self, is_nudge: Bool = false, apply: fn(edit Plan) fails E) {
  var draft = copy @plan
  apply(edit draft)
  draft.check()
  if draft == @plan { return }

  if not (is_nudge and @is_nudging) { @past.push(@version()) }
  (@plan, @future, @is_nudging) = (draft, [], is_nudge)
}

fn App.version(self) -> Frozen<Version> {
  Frozen.of(Version { plan: @plan, selected: @selected, marked: @marked })
}

fn App.restore(edit self, version: Version) {
  (@plan, @selected, @marked) = (version.plan, version.selected, version.marked)
  @is_nudging = false
}

pub fn App.undo(edit self) {
  version = @past.pop() else fail Refusal { message: "There's nothing to undo." }
  @future.push(@version())
  @restore(version)
}

pub fn App.redo(edit self) {
  version = @future.pop() else fail Refusal { message: "There's nothing to redo." }
  @past.push(@version())
  @restore(version)
}

fn App.select(edit self, item: Item?) { (@selected, @is_nudging) = (item, false) }

// Steps through the pictures, then the no-drill areas and then the studs.
pub fn App.select_next(edit self, direction: Int) {
  items = @plan.items()
  if not items.is_empty() {
    @select(items[(@selected_position() + direction).floor_mod(items.size)])
  }
}

pub fn App.select_flagged(edit self) {
  flagged = review.flagged(@plan)
  first = flagged.first() else fail Refusal { message: "No picture has a problem." }
  current = @selected_position()
  @select(:picture(flagged.first_where(index => index > current) else first))
}

fn App.selected_position(self) -> Size {
  @plan.items().find_where(item => @selected == item)
    else panic("something is selected unless the plan is empty")
}

fn App.selected_picture(self) -> Size {
  some(:picture(index)) = @selected else fail Refusal { message: "Select a picture first." }
  index
}

pub fn App.toggle_mark(edit self) {
  index = @selected_picture()
  if @marked.find(index) is some(at) { _ = @marked.remove(at) } else { @marked.push(index) }
  @is_nudging = false
}

pub fn App.clear_marks(edit self) { (@marked, @is_nudging) = ([], false) }

// The pictures that a move applies to: the marked ones whatever is selected, or else the selected
// one, along with the rest of their groups.
pub fn App.chosen(self) -> List<Size> {
  if not @marked.is_empty() { return groups.with_their_groups(@plan, @marked) }
  some(:picture(index)) = @selected else return []
  groups.with_their_groups(@plan, [index])
}

pub fn App.nudge(edit self, shift: Point) {
  // An arrow key is never refused, and the pictures go the whole way if there's room.
  claim succeeds
  spec was = old self
  claim if was.selected is some(:picture(_)) and can_move(was.plan, was.chosen(), shift) {
    have_moved(was.plan.pictures, @plan.pictures, was.chosen(), shift)
  }

  // While pictures are marked, it moves them and their groups, and never a stud or an area.
  claim if not was.marked.is_empty() {
    moving = groups.with_their_groups(was.plan, was.marked)
    @plan.studs == was.plan.studs
      and @plan.areas == was.plan.areas
      and if can_move(was.plan, moving, shift) {
        have_moved(was.plan.pictures, @plan.pictures, moving, shift)
      }
  }

  chosen = @chosen()
  if not chosen.is_empty() {
    @change(is_nudge: true, (edit draft) => arranging.nudge_pictures(edit draft, chosen, shift))
  } else if @marked.is_empty() and @selected is some(:area(index)) {
    @change(is_nudge: true, (edit draft) => arranging.nudge_area(edit draft, index, shift))
  } else if @marked.is_empty() and @selected is some(:stud(index)) {
    @change(is_nudge: true, (edit draft) => arranging.nudge_stud(edit draft, index, shift))
  }
}

// Slides the selected picture onto studs, along with whatever moves with it.
pub fn App.slide_to_studs(edit self) {
  // Afterward, it can be drilled for, and each of its hooks or screws is in a stud.
  claim if succeeds {
    @selected is some(:picture(index))
      and index < @plan.pictures.size
      and can_be_drilled(@plan, @plan.pictures[index])
      and is_borne_by_studs(@plan, @plan.pictures[index])
  }

  // A picture that was already like that is refused, and nothing moves or is left to undo.
  // Any other that may move gets a search.
  spec was = old self
  claim if was.selected is some(:picture(index)) and index < was.plan.pictures.size {
    picture = was.plan.pictures[index]
    if can_be_drilled(was.plan, picture) and is_borne_by_studs(was.plan, picture) {
      fails and identical(self, was)
    } else if was.chosen().has(index) {
      stud_search.nearest_shift called
    }
  }

  // A place that's found is never refused.
  claim if stud_search.nearest_shift returned some(_) { succeeds }

  index = @selected_picture()
  if drilling.is_on_studs(@plan, @plan.pictures[index]) {
    fail Refusal { message: "It's already on studs, so nothing has moved." }
  }

  chosen = @chosen()
  if not chosen.has(index) {
    fail Refusal { message: "Select one of the marked pictures first." }
  }

  x = stud_search.nearest_shift(@plan, index, chosen) else {
    fastener = @plan.pictures[index].frame.hardware.fastener()
    fail Refusal { message: "No place at this height puts each of its {fastener}s on a stud." }
  }

  @change((edit draft) => arranging.move_pictures(edit draft, chosen, Point { x, y: 0 }))
  proof stud_search.suits_once_moved(was.plan, @plan, index, x)
}

pub fn App.step_length(self) -> Int {
  match @plan.units {
    :metric => @step.metric
    :imperial => @step.imperial
  }
}

pub fn App.change_step(edit self, by: Int) {
  if Step.all.get(Int(@step) + by) is some(step) { @step = step }
}

pub fn App.zoom_by(edit self, levels: Int) {
  if Zoom.of(@zoom + levels) is some(zoom) { @zoom = zoom }
}

pub fn App.open(edit self, subject: Subject) { @editor = Editor(@plan, subject) }

pub fn App.edit_selected(edit self) { @open(:existing(@selected else return)) }

pub fn App.edit_caption(edit self) { @open(:caption(@selected_picture())) }

pub fn App.edit_place(edit self) {
  _ = @selected_picture()
  @open(:place(@chosen()))
}

pub fn App.edit_spacing(edit self) {
  // Any two marked pictures can be grouped, whatever is selected, and no marked one is left out.
  spec marks = (old @marked).filter(index => index < old @plan.pictures.size)
  claim if marks.any(a => marks.any(b => a != b)) { succeeds }
  claim if succeeds {
    @editor?.subject is some(:spacing(members)) and every index in marks { members.has(index) }
  }

  chosen = @chosen()
  if chosen.size < 2 {
    fail Refusal { message: "Mark two or more pictures with Space first." }
  }

  @open(:spacing(chosen))
}

pub fn App.ungroup(edit self) {
  claim succeeds == (old @selected is some(:picture(_)))

  _ = @selected_picture()
  chosen = @chosen()
  @change((edit draft) => groups.ungroup(edit draft, chosen))
}

// Selects whatever comes next.
pub fn App.remove_selected(edit self) {
  // It's never refused, even for a member of a group.
  claim succeeds
  claim if old @selected is some(:picture(_)) { @plan.pictures.size == old @plan.pictures.size - 1 }

  item = @selected else return
  at = @selected_position()
  @change((edit draft) => {
    if item is :picture(index) { groups.leave_group(edit draft, index) }
    draft.remove(item)
  })

  items = @plan.items()
  @select(items.get(at) else items.last())
  @clear_marks()
}

// Applies the open form and closes it. If this fails, the form stays open.
pub fn App.submit(edit self) {
  editor = copy (@editor else return)
  var outcome = Outcome {}
  selected = @selected
  @change((edit draft) => outcome = editor.apply(edit draft, selected))
  if outcome.select is some(item) { @select(item) }
  if outcome.clears_marks { @clear_marks() }
  (@notice, @editor) = (outcome.notice, none)
}
