// The page: it passes input to the world, steps it 60 times a second, and draws it on each frame.
import browser
import gpu
import graphics
import shading { Vec2, vec2 }
import ./draw/scene { Scene }
import ./draw/viewport { Viewport }
import ./sim/world { World, step_seconds }

const first_seed = 1

var screen: HTMLCanvasElement? = none
var has_gpu: Bool? = none

// Where the pointer is held down, from (0, 0) to (1, 1) across the window.
var pointer: Vec2? = none

fn hold(event: PointerEvent) {
  @pointer = vec2(F32(event.x / max(event.width, 1.0)), F32(event.y / max(event.height, 1.0)))
}

// A browser may take its GPU away, as after a long sleep, and then have none for a while.
task find_gpu {
  loop {
    @has_gpu = await gpu.start()
    if @has_gpu == true {
      await gpu.lost()
      @has_gpu = none
    }

    await sleep(2s)
  }
}

task play {
  run while @has_gpu == true and @screen is some(canvas)

  var world = World(first_seed), scene = Scene()
  var last_frame = await Window.next_frame(), unspent = step_seconds / 4
  loop {
    now = await Window.next_frame()

    // Steps are all the same length. A hidden tab gets no frames, so the gap is limited.
    seconds = min(F32(now - last_frame) / 1000, 0.1)
    last_frame = now
    graphics.resize_to_display(canvas, most_pixels: 2_500_000)
    viewport = Viewport(F32(max(canvas.width, 1)) / F32(max(canvas.height, 1)))
    unspent += seconds
    while unspent >= step_seconds {
      world.step(@pointer.map(uv => viewport.place(uv)))
      unspent -= step_seconds
    }

    scene.step(world, seconds)
    scene.draw(world, viewport, canvas)
  }
}

view Page() {
  <main class="dark">
    <canvas
      role="img"
      aria-label="A strait between two snowy shores."
      on.mount={@screen = element}
      on.pointerdown={hold(event)}
      on.pointermove={if @pointer is not none { hold(event) }}
      on.pointerup={@pointer = none}
      on.pointercancel={@pointer = none}
    ></canvas>
    if @has_gpu == false {
      <p class="alert">"This page needs a browser that has WebGPU."</p>
    }
  </main>
}
