// What a touch of the hill means, from when a finger lands or a button goes down until it's lifted.
import extra/gestures { Motion, Pointers }
import ./rules/game { Drag }
import ./rules/grid { Cell }
import ./rules/works { Tool }
import ./viewport { Viewport }

// One short move of a tool. A keystroke is no part of a `drag`.
pub data Stroke { tool: Tool, from: Cell, to: Cell, drag: Drag? }

pub type Effect = use_tool | stroke(Stroke) | move_view(Motion)

// Each touch has a new `drag` number, by which its strokes are known as one piece of work.
pub type Touch { pointers: Pointers, role: Role = :holds_tool, drag: Drag = 0 }

// The main button holds the tool at once. A lone finger may be the first of a pinch, so it's
// undecided for a while. Any other button only moves the view, and so does a pinch, even when it's
// down to its last finger.
type Role = holds_tool | undecided(Finger) | moves_view

// It landed at `x` and `y`, and was last on `cell`. Its `strokes` wait until it holds the tool.
data Finger { id: Int, x: F64, y: F64, cell: Cell, strokes: List<Stroke> = [] }

// A lone finger holds the tool once it has been this many pixels from where it landed, or is
// lifted.
const finger_leeway = 30.0

pub fn Touch.new() -> Touch { Touch { pointers: Pointers() } }

pub fn Touch.is_down(self) -> Bool { @pointers.count() > 0 }

pub fn Touch.land(edit self, event: PointerEvent, viewport: Viewport) {
  @pointers.press(event)
  @drag += 1
  @role = if event.button != 0 or @pointers.count() != 1 {
    :moves_view
  } else if event.touch {
    cell = viewport.nearest_cell(event.x, event.y)
    :undecided(Finger { id: event.id, x: event.x, y: event.y, cell })
  } else {
    :holds_tool
  }
}

// A second finger makes a pinch even if it misses the hill, and lands on the news or a button.
pub fn Touch.land_on_page(edit self, event: PointerEvent) {
  if @role is :undecided(first) and first.id != event.id { @role = :moves_view }
}

// Only Dig and Fill work by a drag. With any other tool, it moves the view.
pub fn Touch.move(edit self, event: PointerEvent, tool: Tool, viewport: Viewport) -> List<Effect> {
  motion = @pointers.move(event)
  crossed = @cross(event, motion, viewport)
  var effects = List<Effect>()
  if @role is :moves_view or tool is not :dig | :fill {
    if motion is some(it) { effects.push(:move_view(it)) }
  } else if crossed is some((from, to)) {
    stroke = Stroke { tool, from, to, drag: @drag }
    if edit @role is :undecided(finger) {
      finger.strokes.push(stroke)
    } else {
      effects.push(:stroke(stroke))
    }
  }

  if @is_past_leeway(event) { effects += @end_wait() }
  effects
}

// The cells that a move goes from and to. All of a lone finger's path counts, so that's followed
// from cell to cell, since the motions leave out its first few pixels.
fn Touch.cross(
  edit self,
  event: PointerEvent,
  motion: Motion?,
  viewport: Viewport,
) -> (Cell, Cell)? {
  if edit @role is :undecided(finger) and finger.id == event.id {
    to = viewport.nearest_cell(event.x, event.y)
    return (replace(edit finger.cell, to), to)
  }

  step = try motion
  (viewport.nearest_cell(step.x - step.dx, step.y - step.dy), viewport.nearest_cell(step.x, step.y))
}

fn Touch.is_past_leeway(self, event: PointerEvent) -> Bool {
  @role is :undecided(finger)
    and finger.id == event.id
    and (event.x - finger.x).hypot(event.y - finger.y) >= finger_leeway
}

// A tap is a press of the tool, and not a drag, however its finger trembled.
pub fn Touch.lift(edit self, event: PointerEvent) -> List<Effect> {
  is_tap = @pointers.lift(event)
  strokes = @end_wait()
  if is_tap and @role is :holds_tool { [:use_tool] } else { strokes }
}

// The strokes that were waiting are dropped.
pub fn Touch.cancel(edit self, event: PointerEvent) {
  @pointers.cancel(event)
  _ = @end_wait()
}

// An undecided finger, if there is one, now holds the tool. Returns the strokes that were waiting.
fn Touch.end_wait(edit self) -> List<Effect> {
  :undecided(finger) = copy @role else return []
  @role = :holds_tool
  finger.strokes.map(it => :stroke(it))
}
