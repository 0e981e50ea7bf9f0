// The dialog that gives a link to the tank as it stands.
import browser
import router
import widgets/dialog { Dialog }
import ../world/lesson { Lesson, length_of, longest_question }
import ../world/link { fragment_of }
import ./session

data Copying { link: Text, has_worked: Bool }

pub var is_open = false

// The question outlasts the dialog, but not the tank that it was typed for.
var typed_question: Text? = none

pub fn open() { @is_open = true }

fn close() { @is_open = false }

// Closes the dialog and forgets its question, for a tank that's being replaced.
pub fn reset() { (@is_open, @typed_question) = (false, none) }

pub view Share() {
  var is_puzzle = session.origin.is_puzzle()
  var origin = window.origin
  var field: HTMLInputElement? = none
  var last_copy: Copying? = none

  live question = @typed_question else session.origin.question()
  live room = longest_question - length_of(@question)
  live page = "{@origin}{router.url.cut('#').0.cut('?').0}"
  live link = if @room >= 0 {
    some("{@page}#{fragment_of(Lesson.of(session.world, @question, @is_puzzle))}")
  } else {
    none
  }

  action copy_link() {
    skip if running

    text = @link else return
    @last_copy = Copying { link: text, has_worked: await Clipboard.write(text) }
  }

  <Dialog class="share" aria-label="Share this tank" on.close={close()}>
    <h2>"Share this tank"</h2>
    <label>
      "Question"
      <textarea
        aria-label="Question"
        aria-describedby="room"
        aria-invalid={@room < 0}
        autocomplete="off"
        dir="auto"
        value={@question}
        on.input={@typed_question = value}
      ></textarea>
      <small id="room" class.danger={@room < 0}>
        {@room.abs().with_noun("character", "characters")}
        if @room < 0 { " too many" } else { " left" }
      </small>
    </label>
    <PuzzleChoice is_puzzle={edit @is_puzzle}/>
    <label>
      "Link"
      <input
        readonly
        aria-label="Link"
        autocomplete="off"
        placeholder="Shorten the question to get a link."
        value={@link else ""}
        on.mount={@field = element}
        on.focus={if @field is some(field) { field.select() }}
      />
    </label>
    <footer>
      <p role="status">
        if @last_copy is some(last) and last.link == @link {
          if last.has_worked { "Copied." } else { "Select the link, and copy it yourself." }
        }
      </p>
      <button on.click={close()}>"Close"</button>
      <button class="primary" disabled={@link is none} on.click={copy_link()}>"Copy link"</button>
    </footer>
  </Dialog>
}

view PuzzleChoice(edit is_puzzle: Bool) {
  <div>
    <label>
      <input
        type="checkbox"
        aria-describedby="puzzle-note"
        disabled={session.origin.is_puzzle() or session.world.jars.is_empty()}
        checked={edit @is_puzzle}
      />
      "As a puzzle"
    </label>
    <small id="puzzle-note">
      if session.world.jars.is_empty() {
        "A puzzle needs a jar."
      } else if @is_puzzle and session.world.are_jars_full() {
        "Its jars are full already, so it will be solved as soon as it opens."
      } else {
        "Students fill the jars by drawing sieves, and can't pour."
      }
    </small>
  </div>
}
