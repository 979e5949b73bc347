// The page: it moves the world on, and draws it on each frame.
import browser
import gpu
import graphics
import ./rules/founding
import ./viewport { Viewport }
import ./world { World }

var screen: HTMLCanvasElement? = none
var has_gpu: Bool? = none

// A browser may take its GPU away, as after a long sleep, and then have none for a while.
task find_gpu {
  loop {
    @has_gpu = await gpu.start()
    if @has_gpu == true {
      await gpu.lost()
      @has_gpu = none
    }

    await sleep(2s)
  }
}

// The world keeps nothing on the GPU between frames, so it outlives the loss of one.
task play {
  run while @screen is some(canvas)

  var world = World(founding.village()), viewport = Viewport()
  var last_frame = await Window.next_frame()
  loop {
    now = await Window.next_frame()

    // A hidden tab gets no frames, so the gap is limited.
    seconds = min(now - last_frame, 200.0) / 1000.0
    last_frame = now
    if @has_gpu != true { continue }

    graphics.resize_to_display(canvas)
    viewport.resize(F64(canvas.client_width), F64(canvas.client_height))
    world.advance(seconds)
    world.draw(canvas, viewport.camera(), :plain)
  }
}

view Page() {
  <main>
    <canvas role="img" aria-label="A city carved into a hill" on.mount={@screen = element}></canvas>
    if @has_gpu == false { <p>"This page needs WebGPU."</p> }
  </main>
}
