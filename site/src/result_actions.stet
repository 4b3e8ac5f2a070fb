// The author's buttons on a result's page.
import calls
import editing { Draft }
import icons { Icon }
import router
import widgets/dialog
import widgets/menus
import ../../src/recording
import ../../src/records { Details, ResultNumber }
import ../../src/retiring { Move, Offer }
import ../../src/summaries { ResultSummary }
import ./result_form { DetailsFields }
import ./retire_dialog { RetireDialog }

data Question { move: Move, offer: Offer }

pub view AuthorActions(shown: ResultSummary, details: Details) {
  live decision = calls.deciding_on(shown.status)
  var is_editing = false
  var asking: Question? = none

  action ask(move: Move) {
    skip if running

    offer = await Server.retiring.offer(shown.number, move)
    if move is :put_back and offer.counted.is_empty() {
      await Server.retiring.confirm(shown.number, @decision.seen, move)
    } else {
      @asking = Question { move, offer }
    }
  }

  if shown.status is not :replaced {
    <a
      class="button"
      class.primary={shown.status is :suspect}
      href="/results/{shown.number}/replace"
    >
      "Record a replacement"
    </a>
  }
  <menus.Menu aria-label="More" class="ghost icon">
    view label() { <Icon name={icons.ellipsis}/> }
    <menus.MenuItem on.click={@is_editing = true}>"Edit details"</menus.MenuItem>
    <menus.MenuItem on.click={router.push("/results/{shown.number}/correct")}>
      "Correct the record"
    </menus.MenuItem>
    match shown.status {
      :suspect | :clear => <menus.MenuItem on.click={ask(:retire)}>"Retire"</menus.MenuItem>
      :retired => <menus.MenuItem on.click={ask(:put_back)}>"Put back in use"</menus.MenuItem>
      :replaced => {}
    }
  </menus.Menu>
  if @asking is some(question) {
    <RetireDialog
      number={shown.number}
      status={@decision.seen}
      move={question.move}
      first_offer={question.offer}
      on.close={@asking = none}
    />
  }
  if @is_editing {
    <DetailsDialog number={shown.number} details={details} on.close={@is_editing = false}/>
  }
}

view DetailsDialog(number: ResultNumber, details: Details, on.close) {
  var draft = Draft.of(details)

  <dialog.AlertDialog aria-label="Edit R{number}" class="roomy" on.close={on.close()}>
    <form
      edits={edit @draft}
      key={number}
      on.submit={
        await Server.recording.edit_details(number, form)
        await on.close()
      }
    >
      <h2>"Edit R{number}"</h2>
      <DetailsFields details={edit @draft}/>
      <p class="muted">
        "For a mistake in its version, steps or inputs, choose “Correct the record” instead."
      </p>
      <footer>
        <button type="button" on.click={on.close()}>"Cancel"</button>
        <button class="primary">"Save"</button>
      </footer>
    </form>
  </dialog.AlertDialog>
}
