// Opens the link that's in the page's address, as the page loads and whenever one is pasted there.
import router
import ../world/link { lesson_in }
import ./commands
import ./notice
import ./session

// The browser sends "popstate" even for a link that's there already, as it is after another scene
// has been chosen. It doesn't send one when the page itself changes the address.
task follow {
  loop {
    if not router.fragment().is_empty() { open(router.fragment()) }
    await Window.wait_for(["popstate"])
  }
}

fn open(fragment: Str) {
  if lesson_in(fragment) is some(lesson) {
    commands.run(:open(:shared(lesson)))
  } else {
    notice.show("This link is damaged. Ask for a new one.", 0s)
    session.put_link_in_address()
  }
}
