// The keys that work on the wall.
import extra/tui { Key, Mods }
import ./app { Page }
import ./editors { Subject }

pub type Command =
  | select(Int)
  | select_flagged
  | step(x: Int, y: Int)
  | tick(x: Int, y: Int)
  | resize_step(Int)
  | zoom(Int)
  | open(Subject)
  | edit_selected
  | edit_caption
  | edit_place
  | edit_spacing
  | ungroup
  | slide_to_studs
  | remove
  | mark
  | clear_marks
  | undo
  | redo
  | show(Page)
  | quit

pub table command_for(key: Key, mods: Mods) -> Command? {
  :tab                     | :plain => :select(1)
  :tab                     | :shift => :select(-1)
  :left                    | :plain => :step(-1, 0)
  :right                   | :plain => :step(1, 0)
  :up                      | :plain => :step(0, 1)
  :down                    | :plain => :step(0, -1)
  :left                    | :shift => :tick(-1, 0)
  :right                   | :shift => :tick(1, 0)
  :up                      | :shift => :tick(0, 1)
  :down                    | :shift => :tick(0, -1)
  :char('[')               | :plain => :resize_step(-1)
  :char(']')               | :plain => :resize_step(1)
  :char('+') or :char('=') | :plain => :zoom(1)
  :char('-')               | :plain => :zoom(-1)
  :char(' ')               | :plain => :mark
  :escape                  | :plain => :clear_marks
  :char('W')               | :plain => :open(:wall)
  :char('p')               | :plain => :open(:new_picture)
  :char('c')               | :plain => :edit_caption
  :char('m')               | :plain => :edit_place
  :char('g')               | :plain => :edit_spacing
  :char('G')               | :plain => :ungroup
  :char('t')               | :plain => :slide_to_studs
  :char('!')               | :plain => :select_flagged
  :char('/')               | :plain => :open(:find)
  :char('s')               | :plain => :open(:new_studs)
  :char('w')               | :plain => :open(:new_area(:switch))
  :char('n')               | :plain => :open(:new_area(:hidden))
  :enter                   | :plain => :edit_selected
  :char('x') or :delete    | :plain => :remove
  :char('u')               | :plain => :undo
  :char('r')               | :plain => :redo
  :char('l')               | :plain => :show(:list)
  :char('?')               | :plain => :show(:help)
  :char('q')               | :plain => :quit
  _                        | _      => none
}

pub const help = """
  DRAW                                ARRANGE
  W      wall size, weight limit      Tab      select the next (Shift: back)
  s      add studs                    arrows   move by a step (Shift: the least)
  w      add a switch or outlet       [ ]      smaller or larger steps
  n      add a no-drill area          m        move to a measured spot
  p      add a picture                t        slide onto the nearest studs
  c      caption the picture          Space    mark, to move several (Esc: none)
  Enter  edit what's selected         g        group the marked, evenly spaced
  x      remove it                    G        ungroup

  LOOK                                ON THE WALL
  l      drilling list                ●        a hook or screw in a stud
  + -    zoom in and out              ○        one in no stud, or at an edge
  u r    undo and redo                ×        one that can't be drilled for
  /      find a picture               ┆ ≡ ═    a stud, a caption, a cleat
  !      next picture with a problem  ▓ ░      a switch, a no-drill area
  q      quit                         !        a problem: select it to read why

  A cleat is a level bar behind a frame. It gets a screw in each stud that it
  crosses, and at least one on each side. Use one for a heavy frame.
  Measure across from the wall's left corner, and up from the floor.
  The plan is saved as you work.
  """
