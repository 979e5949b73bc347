// controls.tests plays whole touches on the page. These are two that are hard to see there.

// Each cell is ten pixels wide.
fn whole_hill() -> Viewport {
  var viewport = Viewport()
  viewport.resize(800.0, 500.0)
  viewport
}

fn finger_at(x: F64) -> PointerEvent { PointerEvent { x, y: 5.0, id: 1, touch: true } }

test "each of a finger's waiting strokes keeps the tool that it was made with" {
  var touch = Touch()
  touch.land(finger_at(5.0), whole_hill())
  expect touch.move(finger_at(15.0), :dig, whole_hill()).is_empty()
  expect touch.move(finger_at(35.0), :fill, whole_hill()) == [
    :stroke(Stroke { tool: :dig, from: 0, to: 1, drag: 1 }),
    :stroke(Stroke { tool: :fill, from: 1, to: 3, drag: 1 }),
  ]
  expect touch.lift(finger_at(35.0)).is_empty() and not touch.is_down()
}

test "a finger that trembles into the next cell is still a tap, and makes no stroke" {
  var touch = Touch()
  touch.land(finger_at(9.0), whole_hill())
  expect touch.move(finger_at(11.0), :fill, whole_hill()).is_empty()
  expect touch.lift(finger_at(11.0)) == [:use_tool]
}
