// The page: it passes the player's orders to the world, moves the world on, and draws it on each
// frame.
import browser
import gpu
import graphics
import storage
import extra/gestures
import widgets/dialog { ConfirmDialog }
import widgets/shortcuts
import widgets/toasts { ToastList }
import widgets/tooltips { Tooltips }
import ./controls { Order }
import ./panels { Readings }
import ./report { Report }
import ./rules/city { is_same_moment }
import ./rules/founding
import ./rules/layout { Layout }
import ./rules/news { Event }
import ./rules/works
import ./toolbar { Toolbar }
import ./turns { WaitingNotice }
import ./world { Sight, World }

// Nothing on the page throws the city away unless the player has said yes.
claim before controls.start_over(_) { dialog.confirm returned true }

var screen: HTMLCanvasElement? = none
var has_gpu: Bool? = none
var latest: Report? = none
var listener = shortcuts.Listener()

// A tab takes up what another has built, or its own next save would undo that.
var is_behind = false

live saved =
  storage.slot("layout", Layout.of(founding.freshly_dug()), on.outside_change: @is_behind = true)

fn saved_world() -> World {
  @is_behind = false
  World(founding.settled(@saved.value.build()))
}

// A browser may take its GPU away, as after a long sleep, and then have none for a while.
task find_gpu {
  loop {
    @has_gpu = await gpu.start()
    if @has_gpu == true {
      await gpu.lost()
      @has_gpu = none
    }

    await sleep(2s)
  }
}

// The world keeps nothing on the GPU between frames, so it outlives the loss of one.
task play {
  run while @screen is some(canvas)

  var world = saved_world()
  var last_frame = await Window.next_frame()
  loop {
    now = await Window.next_frame()

    // A hidden tab gets no frames, so the gap is limited.
    seconds = min(now - last_frame, 200.0) / 1000.0
    last_frame = now
    if @has_gpu != true { continue }

    graphics.resize_to_display(canvas)
    controls.resize(F64(canvas.client_width), F64(canvas.client_height))
    has_turn = turns.has_turn()
    if has_turn and @is_behind { world = saved_world() }
    orders = controls.take_orders()
    for order in orders { obey(edit world, order) }
    if orders.size > 0 { save(Layout.of(world.city)) }

    announce(world.advance(seconds, if has_turn { controls.pace.times } else { 0.0 }))

    camera = controls.viewport.camera()
    world.draw(canvas, Sight {
      camera,
      lens: controls.lens,
      tool: controls.tool,
      aim: controls.aim,
    })

    @latest = Report.of(world.city, controls.aim)
  }
}

fn save(layout: Layout) {
  if layout != @saved.value { @saved.set(layout) }
}

fn obey(edit world: World, order: Order) {
  claim order is :start_over(_) or is_same_moment(old world.city, world.city)

  before = copy world.city.chambers
  match order {
    :start_over(start) => {
      world = World(start.city())
      return
    }
    :drag(tool, from, to) => {
      if works.drag(edit world.city, tool, from, to) is some(refusal) { explain_drag(refusal) }
    }
    :press(tool, cell) => {
      work = works.plan(world.city, tool, cell)
      if work is :refuse(refusal) { toasts.show(refusal.reason) }
      works.carry_out(edit world.city, work)
    }
  }

  announce(news.since(before, world.city))
}

// A fourth toast would replace the first, unless they're warnings, and many may leave at once.
fn announce(events: [Event]) {
  for event in events {
    toasts.show(
      report.headline(event),
      kind: if event is :departure(_, _) { :warning } else { :info },
    )
  }
}

// A drag is an order for each move of the pointer, and one explanation will do for them all.
action explain_drag(refusal: works.Refusal) {
  skip if running

  toasts.show(refusal.reason)
  await sleep(5s)
}

fn hear_key(event: KeyEvent) {
  if @listener.press(event, toolbar.commands) is some(choice) { toolbar.choose(choice) }
  canvas = @screen else return

  // gestures leaves a key to whatever has the focus, but a button has no use for these.
  as_own = KeyEvent { ..event, target_is_self: true }
  motion = gestures.key(as_own, F64(canvas.client_width), F64(canvas.client_height)) else return
  controls.move_view(motion)
}

view Page() {
  <main class="dark" on.keydown={hear_key(event)} on.wheel={turns.take_turn()}>
    <div class="hill">
      <Hill/>
      if @latest is some(it) { <Readings report={it}/> }
      <WaitingNotice/>
      if @has_gpu == false { <p class="no-gpu">"This page needs WebGPU."</p> }
    </div>
    <Toolbar/>
    <Tooltips/>
    <ToastList/>
    <ConfirmDialog/>
  </main>
}

view Hill() {
  <canvas
    role="img"
    aria-label="A city carved into a hill, seen from the side, with drafts of air running through it"
    class.looking={controls.tool == :look}
    on.mount={@screen = element}
    on.pointerdown={controls.press(event)}
    on.pointermove={controls.move(event)}
    on.pointerup={controls.lift(event)}
    on.pointercancel={controls.cancel(event)}
    on.pointerleave={controls.leave(event)}
    on.contextmenu.prevent={}
    on.wheel.prevent={controls.move_view(gestures.wheel(event, always_zooms: true))}
  ></canvas>
}
