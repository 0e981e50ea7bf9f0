// The link in the page's address. It's opened as the page loads, and whenever one is pasted there.
import router
import ../world/lesson { Lesson }
import ../world/link { fragment_of, lesson_in }
import ./commands
import ./notice

// "Shared tank" is the lesson of the last link that was opened or brought back.
pub var last_lesson: Lesson? = none

// The browser sends "popstate" even for a link that's there already, as it is after another scene
// has been chosen. It doesn't send one when the page itself changes the address.
task follow {
  loop {
    if not router.fragment().is_empty() { open(router.fragment()) }
    await Window.wait_for(["popstate"])
  }
}

fn open(fragment: Str) {
  if lesson_in(fragment) is some(lesson) {
    commands.run(:open(:shared(lesson)))
  } else {
    notice.show("This link is damaged. Ask for a new one.", 0s)
    show_last_link()
  }
}

pub fn remember(lesson: Lesson) {
  @last_lesson = lesson
  show_last_link()
}

// A reload then gives the same tank as "Shared tank" does.
fn show_last_link() {
  if @last_lesson is some(lesson) { router.replace("#{fragment_of(lesson)}") }
}
