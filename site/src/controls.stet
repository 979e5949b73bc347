// Where the player is looking and pointing, and the orders that they give the world from there.
import extra/gestures { Motion }
import ./choices
import ./rules/founding { Start }
import ./rules/grid { Cell }
import ./rules/works { Tool }
import ./scene/places
import ./touch { Effect, Stroke, Touch }
import ./viewport { Viewport }

// ## The view and the aim

pub var viewport = Viewport()

// The pixel that the pointer is on, and the cell that the view has there now.
var pointer: (F64, F64)? = none

pub live aim = if @pointer is some((x, y)) {
  places.cell_at(@viewport.place_at(x, y))
} else {
  none
}

pub fn resize(width: F64, height: F64) { @viewport.resize(width, height) }
pub fn move_view(motion: Motion) { @viewport.follow(motion) }

// ## Orders

pub type Order = press(Tool, Cell) | drag(Stroke) | undo | start_over(Start)

var orders: List<Order> = []

pub live has_orders = @orders.size > 0

pub fn start_over(start: Start) { @orders.push(:start_over(start)) }
pub fn undo() { @orders.push(:undo) }
pub fn take_orders() -> List<Order> { @orders.take() }

pub fn use_tool() {
  if @aim is some(cell) { @orders.push(:press(choices.tool, cell)) }
}

// ## The mouse, a pen and fingers

var touch = Touch()

pub live is_pressed = @touch.is_down()

pub fn land(event: PointerEvent) { @touch.land(event, @viewport) }
pub fn land_on_page(event: PointerEvent) { @touch.land_on_page(event) }
pub fn cancel(event: PointerEvent) { @touch.cancel(event) }

pub fn move(event: PointerEvent) {
  @pointer = (event.x, event.y)
  apply(@touch.move(event, choices.tool, @viewport))
}

pub fn lift(event: PointerEvent) {
  @pointer = (event.x, event.y)
  apply(@touch.lift(event))
}

// A finger leaves as soon as it's lifted, so what it last touched stays in view.
pub fn leave(event: PointerEvent) {
  if not event.touch { @pointer = none }
}

fn apply(effects: [Effect]) {
  for effect in effects {
    match effect {
      :use_tool => use_tool()
      :stroke(stroke) => @orders.push(:drag(stroke))
      :move_view(motion) => move_view(motion)
    }
  }
}

// ## The keys

pub table Heading | columns: Int | rows: Int {
  up              | 0            | -1
  left            | -1           | 0
  down            | 0            | 1
  right           | 1            | 0
}

// They move the pointer by a cell, from the middle of the view if it's nowhere yet.
pub fn step(heading: Heading, is_drag: Bool) {
  (x, y) = @pointer else @viewport.middle()
  from = @viewport.nearest_cell(x, y)
  to = grid.beside(from, heading.columns, heading.rows) else from
  @viewport.show(places.center(to))
  @pointer = @viewport.pixel_of(places.center(to))
  if is_drag {
    @orders.push(:drag(Stroke { tool: choices.tool, from, to, drag: none }))
  }
}
