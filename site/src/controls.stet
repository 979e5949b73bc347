// What the player has chosen, and what the pointer is doing. The world takes its orders from here.
import json { Json }
import storage
import extra/gestures { Motion, Pointers }
import ./rules/founding { Start }
import ./rules/game { Drag }
import ./rules/grid { Cell }
import ./rules/works { Tool }
import ./scene/haze { Lens }
import ./scene/places
import ./viewport { Viewport }

pub type Order = press(Tool, Cell) | drag(Tool, Cell, Cell, Drag?) | undo | start_over(Start)

pub table Pace | times: F64 {
  paused       | 0.0
  usual        | 1.0
  quick        | 4.0
}

Pace is Json

pub table Heading | columns: Int | rows: Int {
  up              | 0            | -1
  left            | -1           | 0
  down            | 0            | 1
  right           | 1            | 0
}

pub var tool = Tool.dig
pub var lens = Lens.plain
pub var viewport = Viewport()
pub var shows_guide = false

// The pace is saved, so that a city that's been paused opens paused, in any tab.
live saved_pace = storage.slot("pace", Pace.usual, shows_notice: false)

pub live pace = @saved_pace.value

// The Guide stops the clock, and leaves the chosen pace as it is.
pub live clock_pace = if @shows_guide { Pace.paused } else { @pace }

// The pixel that the pointer is on, and the cell that the view has there now.
var pointer: (F64, F64)? = none

pub live aim = if @pointer is some((x, y)) {
  places.cell_at(@viewport.place_at(x, y))
} else {
  none
}

var orders: List<Order> = []
var pointers = Pointers()

pub live has_orders = @orders.size > 0
pub live is_pressed = @pointers.count() > 0

// Whether this touch works the tool. A pinch never does, even when it's down to its last finger.
var holds_tool = true

// Each touch has a new number, by which its moves are known as one piece of work.
var drag: Drag = 0

pub fn choose_tool(chosen: Tool) { @tool = chosen }
pub fn choose_lens(chosen: Lens) { @lens = chosen }
pub fn choose_pace(chosen: Pace) { @saved_pace.set(chosen) }
pub fn show_guide(is_shown: Bool) { @shows_guide = is_shown }
pub fn resize(width: F64, height: F64) { @viewport.resize(width, height) }
pub fn move_view(motion: Motion) { @viewport.follow(motion) }
pub fn start_over(start: Start) { @orders.push(:start_over(start)) }
pub fn undo() { @orders.push(:undo) }
pub fn take_orders() -> List<Order> { @orders.take() }

// A drag that leaves the hill goes on along its edge.
fn nearest_cell(x: F64, y: F64) -> Cell { places.nearest_cell(@viewport.place_at(x, y)) }

pub fn press(event: PointerEvent) {
  @pointers.press(event)
  @holds_tool = event.button == 0 and @pointers.count() == 1
  @drag += 1
}

// One finger or the main button digs or fills. Any other drag moves the view.
pub fn move(event: PointerEvent) {
  @pointer = (event.x, event.y)
  motion = @pointers.move(event) else return
  if @holds_tool and @tool is :dig | :fill {
    from = nearest_cell(motion.x - motion.dx, motion.y - motion.dy)
    @orders.push(:drag(@tool, from, nearest_cell(motion.x, motion.y), @drag))
  } else {
    move_view(motion)
  }
}

pub fn lift(event: PointerEvent) {
  is_tap = @pointers.lift(event)
  @pointer = (event.x, event.y)
  if is_tap and @holds_tool { use_tool() }
}

pub fn use_tool() {
  if @aim is some(cell) { @orders.push(:press(@tool, cell)) }
}

pub fn cancel(event: PointerEvent) { @pointers.cancel(event) }

// A finger leaves as soon as it's lifted, so what it last touched stays in view.
pub fn leave(event: PointerEvent) {
  if not event.touch { @pointer = none }
}

// The keys move the pointer by a cell, from the middle of the view if it's nowhere yet.
pub fn step(heading: Heading, is_drag: Bool) {
  (x, y) = @pointer else @viewport.middle()
  from = nearest_cell(x, y)
  to = grid.beside(from, heading.columns, heading.rows) else from
  @viewport.show(places.center(to))
  @pointer = @viewport.pixel_of(places.center(to))
  if is_drag { @orders.push(:drag(@tool, from, to, none)) }
}
