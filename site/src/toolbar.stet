// The bar along the top, which chooses the scene and runs the clock.
import icons { Icon }
import ./scenes { Scene }
import ./session { Speed }

pub view Toolbar() {
  <header class="toolbar">
    <h1>"Sediment " <span>"of prime factors"</span></h1>
    <div class="row">
      <select aria-label="Scene" value={session.scene} on.change={session.open(value)}>
        for scene in Scene.all { <option value={scene.name}>{scene.title}</option> }
      </select>
      <IconButton
        label="Start again"
        icon={icons.skip_back}
        on.click={session.open(session.scene)}
      />
    </div>
    <div class="row end">
      <button on.click={session.turn_over()}><Icon name={icons.rotate_cw}/>"Turn over"</button>
      <button class.primary={not session.world.are_taps_open} on.click={session.toggle_taps()}>
        if session.world.are_taps_open { "Shut the taps" } else { "Open the taps" }
      </button>
      <IconButton
        label={if session.is_paused { "Play" } else { "Pause" }}
        icon={if session.is_paused { icons.play } else { icons.pause }}
        on.click={session.toggle_pause()}
      />
      <IconButton label="One step" icon={icons.step_forward} on.click={session.step_once()}/>
      <div class="segmented" role="group" aria-label="Speed">
        for speed in Speed.all {
          <button aria-pressed={speed == session.speed} on.click={session.set_speed(speed)}>
            {speed.label}
          </button>
        }
      </div>
    </div>
  </header>
}

view IconButton(label: Str, icon: icons.Drawing, ...button) {
  <button class="icon ghost" aria-label={label} data-tip={label} ...><Icon name={icon}/></button>
}
