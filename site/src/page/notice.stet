// Tells the person why something was refused.
import widgets/toasts

// Only the latest reason shows. With a duration of 0s, it stays until it's dismissed or cleared.
pub action show(reason: Text, duration: Duration) {
  restart if running

  _ = await toasts.show_with_button(reason, "OK", kind: :warning, duration: duration)
}

pub fn clear() { show.stop() }
