// A maintainer's buttons on a defect's page.
import calls
import widgets/dialog
import ../../src/defects
import ../../src/impact { DefectPage }
import ../../src/steps { ListedStep }
import ./defect_form { ReviseDialog }
import ./layout { Field }

type OpenDialog = revising | withdrawing

pub view DefectActions(defect: DefectPage, listed: List<ListedStep>) {
  live number = defect.summary.number
  live decision = calls.deciding_on(defect.revision)
  var open: OpenDialog? = none

  <div class="row">
    if defect.summary.is_withdrawn {
      <button on.click={await Server.defects.reinstate(@number, @decision.seen)}>
        "Reinstate"
      </button>
    } else {
      <button on.click={@open = :withdrawing}>"Withdraw"</button>
    }
    <button class="primary" on.click={@open = :revising}>"Revise"</button>
  </div>
  if @open == :revising {
    <ReviseDialog number={@number} report={defect.report} listed={listed} on.close={@open = none}/>
  }
  if @open == :withdrawing {
    <dialog.AlertDialog aria-label="Withdraw D{@number}?" on.close={@open = none}>
      <form
        on.submit={
          await Server.defects.withdraw(@number, @decision.seen, form)
          if @open == :withdrawing { @open = none }
        }
      >
        <h2>"Withdraw D{@number}?"</h2>
        <p>
          "Do this only if it was a false alarm, since it will no longer make any result suspect. If the bug was real and has been fixed, revise it to say in which version."
        </p>
        <Field label="Reason" name="reason" required autocomplete="off"/>
        <footer>
          <button type="button" on.click={@open = none}>"Cancel"</button>
          <button class="danger">"Withdraw it"</button>
        </footer>
      </form>
    </dialog.AlertDialog>
  }
}
