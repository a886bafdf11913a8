// The page: it passes input to the world, steps it 60 times a second, and draws it on each frame.
import browser
import gpu
import graphics
import ./draw/scene
import ./draw/viewport { Viewport }
import ./sim/world { World, step_seconds }

const first_seed = 1

var screen: HTMLCanvasElement? = none
var has_gpu: Bool? = none

// A browser may take its GPU away, as after a long sleep, and then have none for a while.
task find_gpu {
  loop {
    @has_gpu = await gpu.start()
    if @has_gpu == true {
      await gpu.lost()
      @has_gpu = none
    }

    await sleep(2s)
  }
}

task play {
  run while @has_gpu == true and @screen is some(canvas)

  var world = World(first_seed)
  var last_frame = await Window.next_frame(), unspent = step_seconds / 4
  loop {
    now = await Window.next_frame()

    // Steps are all the same length. A hidden tab gets no frames, so the gap is limited.
    unspent = min(unspent + F32(now - last_frame) / 1000, 6.25 * step_seconds)
    last_frame = now
    while unspent >= step_seconds {
      world.step()
      unspent -= step_seconds
    }

    graphics.resize_to_display(canvas, most_pixels: 2_500_000)
    scene.draw(world, Viewport(F32(max(canvas.width, 1)) / F32(max(canvas.height, 1))), canvas)
  }
}

view Page() {
  <main class="dark">
    <canvas
      role="img"
      aria-label="A strait between two snowy shores."
      on.mount={@screen = element}
    ></canvas>
    if @has_gpu == false {
      <p class="alert">"This page needs a browser that has WebGPU."</p>
    }
  </main>
}
