// The bar along the top, which chooses the scene and runs the clock.
import icons { Icon }
import ../world/scenes { Scene }
import ./address
import ./bring_back
import ./clock { Speed }
import ./commands { run }
import ./labels
import ./session
import ./tour

pub view Toolbar() {
  <header class="toolbar">
    <h1>"Sediment " <span>"of prime factors"</span></h1>
    <div class="row">
      // A select counts as a text field, in which S would open Springs and not pick up the sieve.
      <select
        aria-label="Scene"
        value={session.origin.scene()?.name else "shared"}
        on.change={choose(value)}
        on.keydown={commands.run_shortcut(KeyEvent { ..event, in_text_field: false })}
      >
        if address.last_lesson is not none { <option value="shared">"Shared tank"</option> }
        for (group, are_puzzles) in [("Tanks", false), ("Puzzles", true)] key group {
          <optgroup label={group}>
            for scene in Scene.all if scene.is_puzzle == are_puzzles {
              <option value={scene.name}>{scene.title}</option>
            }
          </optgroup>
        }
      </select>
      <IconButton label="Start again" icon={icons.skip_back} on.click={run(:start_again)}/>
      <IconButton
        label="Bring back my last tank"
        icon={icons.undo_2}
        disabled={not bring_back.is_possible}
        on.click={run(:bring_back)}
      />
      <IconButton
        label="Tour the scenes"
        icon={icons.clapperboard}
        aria-pressed={tour.is_on}
        on.click={run(:toggle_tour)}
      />
      <IconButton
        label="Label the strata"
        icon={icons.tag}
        aria-pressed={labels.are_on}
        on.click={run(:toggle_labels)}
      />
      <IconButton label="How it works" icon={icons.circle_question_mark} on.click={run(:help)}/>
      <button
        class="share-button"
        disabled={not commands.is_allowed(:share)}
        on.click={run(:share)}
      >
        <Icon name={icons.share_2}/>"Share"
      </button>
    </div>
    <Transport/>
  </header>
}

fn choose(name: Str) {
  if Scene.from_name(name) is some(scene) {
    run(:open(:built_in(scene)))
  } else if address.last_lesson is some(lesson) {
    run(:open(:shared(lesson)))
  }
}

view Transport() {
  <div class="row transport">
    <button disabled={not commands.is_allowed(:turn_over)} on.click={run(:turn_over)}>
      <Icon name={icons.rotate_cw}/>"Turn over"
    </button>
    <button class.primary={not session.world.are_taps_open} on.click={run(:toggle_taps)}>
      if session.world.are_taps_open { "Shut the taps" } else { "Open the taps" }
    </button>
    <IconButton
      label={if clock.is_paused { "Play" } else { "Pause" }}
      icon={if clock.is_paused { icons.play } else { icons.pause }}
      on.click={run(:pause)}
    />
    <IconButton label="One step" icon={icons.step_forward} on.click={run(:step)}/>
    <div class="segmented" role="group" aria-label="Speed">
      for speed in Speed.all {
        <button aria-pressed={speed == clock.speed} on.click={run(:set_speed(speed))}>
          {speed.label}
        </button>
      }
    </div>
  </div>
}

view IconButton(label: Str, icon: icons.Drawing, ...button) {
  <button class="icon ghost" aria-label={label} data-tip={label} ...><Icon name={icon}/></button>
}
