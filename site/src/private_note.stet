// The member's own note on a result.
import editing { Draft }
import icons { Icon }
import widgets/toasts
import ../../src/notes
import ../../src/records { Remarks, ResultNumber }

pub view PrivateNote(number: ResultNumber, saved: Remarks) {
  var draft = Draft.of(saved)

  <section>
    <h2 class="with-icon"><Icon name={icons.lock}/>"Private note"</h2>
    <form
      class="long-form"
      edits={edit @draft}
      key={number}
      on.submit={
        await Server.notes.save(number, form)
        toasts.show("Your note has been saved.", kind: :success)
      }
    >
      <textarea
        aria-label="Private note"
        placeholder="No other member can read this."
        value={edit @draft}
      ></textarea>
      <button>"Save note"</button>
    </form>
  </section>
}
