// Where the player is looking and pointing, and the orders that they give the world from there.
import extra/gestures { Motion, Pointers }
import ./choices
import ./rules/founding { Start }
import ./rules/game { Drag }
import ./rules/grid { Cell }
import ./rules/works { Tool }
import ./scene/places
import ./viewport { Viewport }

pub type Order = press(Tool, Cell) | drag(Tool, Cell, Cell, Drag?) | undo | start_over(Start)

pub table Heading | columns: Int | rows: Int {
  up              | 0            | -1
  left            | -1           | 0
  down            | 0            | 1
  right           | 1            | 0
}

pub var viewport = Viewport()

// The pixel that the pointer is on, and the cell that the view has there now.
var pointer: (F64, F64)? = none

pub live aim = if @pointer is some((x, y)) {
  places.cell_at(@viewport.place_at(x, y))
} else {
  none
}

var orders: List<Order> = []
var pointers = Pointers()

pub live has_orders = @orders.size > 0
pub live is_pressed = @pointers.count() > 0

// Whether this touch works the tool. A pinch never does, even when it's down to its last finger.
var holds_tool = true

// Each touch has a new number, by which its moves are known as one piece of work.
var drag: Drag = 0

// A lone finger may be the first of a pinch, so its work waits until it has been this many pixels
// from where it landed, or is lifted.
const finger_leeway = 30.0

// It landed at `x` and `y`, and was last on `cell`.
data Finger { id: Int, x: F64, y: F64, cell: Cell, work: List<Order> = [] }

// The finger whose work is waiting, if there is one.
var lone_finger: Finger? = none

pub fn resize(width: F64, height: F64) { @viewport.resize(width, height) }
pub fn move_view(motion: Motion) { @viewport.follow(motion) }
pub fn start_over(start: Start) { @orders.push(:start_over(start)) }
pub fn undo() { @orders.push(:undo) }
pub fn take_orders() -> List<Order> { @orders.take() }

// A drag that leaves the hill goes on along its edge.
fn nearest_cell(x: F64, y: F64) -> Cell { places.nearest_cell(@viewport.place_at(x, y)) }

pub fn press(event: PointerEvent) {
  @pointers.press(event)
  @holds_tool = event.button == 0 and @pointers.count() == 1
  @drag += 1
  @lone_finger = if event.touch and @holds_tool {
    Finger { id: event.id, x: event.x, y: event.y, cell: nearest_cell(event.x, event.y) }
  } else {
    none
  }
}

// A pinch's second finger may miss the hill, and land on the news or a button.
pub fn press_anywhere(event: PointerEvent) {
  if @lone_finger is some(first) and first.id != event.id {
    (@lone_finger, @holds_tool) = (none, false)
  }
}

// One finger or the main button digs or fills. Any other drag moves the view.
pub fn move(event: PointerEvent) {
  @pointer = (event.x, event.y)
  is_work = @holds_tool and choices.tool is :dig | :fill
  moved = @pointers.move(event)

  // All of a finger's path counts, and the motions leave out its first few pixels.
  if edit @lone_finger is some(finger) and finger.id == event.id {
    to = nearest_cell(event.x, event.y)
    from = replace(edit finger.cell, to)
    if is_work { finger.work.push(:drag(choices.tool, from, to, @drag)) }
    if (event.x - finger.x).hypot(event.y - finger.y) >= finger_leeway { trust_finger() }
    if is_work { return }
  }

  motion = moved else return
  if is_work {
    from = nearest_cell(motion.x - motion.dx, motion.y - motion.dy)
    @orders.push(:drag(choices.tool, from, nearest_cell(motion.x, motion.y), @drag))
  } else {
    move_view(motion)
  }
}

fn trust_finger() {
  if @lone_finger.take() is some(finger) { @orders += finger.work }
}

pub fn lift(event: PointerEvent) {
  is_tap = @pointers.lift(event)
  @pointer = (event.x, event.y)
  if is_tap { @lone_finger = none } else { trust_finger() }
  if is_tap and @holds_tool { use_tool() }
}

pub fn use_tool() {
  if @aim is some(cell) { @orders.push(:press(choices.tool, cell)) }
}

pub fn cancel(event: PointerEvent) {
  @pointers.cancel(event)
  @lone_finger = none
}

// A finger leaves as soon as it's lifted, so what it last touched stays in view.
pub fn leave(event: PointerEvent) {
  if not event.touch { @pointer = none }
}

// The keys move the pointer by a cell, from the middle of the view if it's nowhere yet.
pub fn step(heading: Heading, is_drag: Bool) {
  (x, y) = @pointer else @viewport.middle()
  from = nearest_cell(x, y)
  to = grid.beside(from, heading.columns, heading.rows) else from
  @viewport.show(places.center(to))
  @pointer = @viewport.pixel_of(places.center(to))
  if is_drag { @orders.push(:drag(choices.tool, from, to, none)) }
}
