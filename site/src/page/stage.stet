// The canvas that the tank is drawn on.
import browser
import gpu
import graphics
import ../picture/picture { Picture }
import ../world/geometry { camera }
import ./clock
import ./goals { Goals }
import ./hand
import ./labels { Labels }
import ./session
import ./turning

var screen: HTMLCanvasElement? = none
var has_gpu: Bool? = none

// A browser may take its GPU away, as after a long sleep, and then have none for a while.
task find_gpu {
  loop {
    @has_gpu = await gpu.start()
    if @has_gpu == true {
      await gpu.lost()
      @has_gpu = none
    }

    await sleep(2s)
  }
}

task draw {
  run while @has_gpu == true and @screen is some(canvas)

  var picture = Picture(session.world)
  var last_frame = await Window.next_frame()
  loop {
    now = await Window.next_frame()
    seconds = min((now - last_frame) / 1000.0, clock.longest_frame_seconds)
    last_frame = now
    graphics.resize_to_display(canvas)
    picture.follow(session.world, F32(seconds))
    if turning.progress is some(progress) {
      picture.draw_turning(canvas, F32(progress))
    } else {
      picture.draw(canvas, hand.marks(), hand.lens)
    }
  }
}

pub view Stage() {
  <div id="stage" class="stage" style.--aspect={camera.size.x / camera.size.y}>
    <div class="tank" aria-busy={turning.is_under_way}>
      <canvas
        role="application"
        tabindex="0"
        aria-label="A tank of numbers, which settle in strata that are colored by their prime factors"
        on.mount={@screen = element}
        on.pointerdown={hand.press(event)}
        on.pointermove={hand.move(event)}
        on.pointerup={hand.lift(event)}
        on.pointerleave={hand.leave(event)}
        on.pointercancel={hand.leave(event)}
        on.keydown={hand.press_key(event)}
        on.keyup={hand.lift_key(event)}
        on.blur={hand.lose_focus()}
      ></canvas>
      if @has_gpu == true and not turning.is_under_way {
        <Labels/>
        <Goals/>
      }
      if @has_gpu == false { <p class="no-gpu">"This page needs WebGPU."</p> }
    </div>
  </div>
}
