// The page: it steps the world, and draws it on each frame.
import browser
import gpu
import graphics
import ./picture { Picture }
import ./scenes { Scene }

const step_seconds = 1.0 / 40.0

var screen: HTMLCanvasElement? = none
var has_gpu: Bool? = none
var world = Scene.springs.build()

// A browser may take its GPU away, as after a long sleep, and then have none for a while.
task find_gpu {
  loop {
    @has_gpu = await gpu.start()
    if @has_gpu == true {
      await gpu.lost()
      @has_gpu = none
    }

    await sleep(2s)
  }
}

task play {
  run while @has_gpu == true and @screen is some(canvas)

  var picture = Picture(@world)
  var last_frame = await Window.next_frame(), unspent = 0.0
  loop {
    now = await Window.next_frame()

    // Steps are all the same length. A hidden tab gets no frames, so the gap is limited.
    seconds = min((now - last_frame) / 1000.0, 4 * step_seconds)
    unspent += seconds
    last_frame = now
    while unspent >= step_seconds {
      @world.step()
      unspent -= step_seconds
    }

    graphics.resize_to_display(canvas)
    picture.follow(@world, F32(seconds))
    picture.draw(canvas)
  }
}

view Page() {
  <main>
    <canvas role="img" aria-label="The tank" on.mount={@screen = element}></canvas>
    if @has_gpu == false { <p>"This page needs WebGPU."</p> }
  </main>
}
