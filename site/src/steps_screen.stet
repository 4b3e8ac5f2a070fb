// The processing steps, which maintainers list.
import icons { Icon }
import extra/data_table
import widgets/dialog
import ../../src/account
import ../../src/steps
import ./layout { Field, Shell }

view StepsScreen() at "/steps" in Shell {
  live me = await Server.account.me()
  live listed = await Server.steps.list()
  live columns = [
    data_table.column("wording.name", "Step"),
    data_table.column("wording.purpose", "What it does", sortable: false, cell_class: "wrap"),
  ]
  live table = data_table.table(@listed, step => "{step.number}", @columns, is_paged: false)
  var is_adding = false

  <title>"Processing steps"</title>
  <header>
    <hgroup>
      <h1>"Processing steps"</h1>
      <p>"Results and defects both name their steps from this list, which maintainers keep."</p>
    </hgroup>
    if @me.is_maintainer {
      <button class="primary" on.click={@is_adding = true}>
        <Icon name={icons.plus}/>"Add a step"
      </button>
    }
  </header>
  <data_table.Table table={@table} label="Processing steps" empty="No steps have been listed yet.">
    view cell(step, field) {
      match field {
        "wording.name" => <strong>{step.wording.name}</strong>
        else => "{@table.cell_text(step, field)}"
      }
    }
  </data_table.Table>
  if @is_adding { <NewStepDialog on.close={@is_adding = false}/> }
}

view NewStepDialog(on.close) {
  <dialog.Dialog aria-label="New step" on.close={on.close()}>
    <form
      on.submit={
        _ = await Server.steps.add(form)
        await on.close()
      }
    >
      <h2>"New step"</h2>
      <Field label="Name" name="name" required autocomplete="off"/>
      <Field label="What it does" name="purpose" autocomplete="off"/>
      <footer>
        <button type="button" on.click={on.close()}>"Cancel"</button>
        <button class="primary">"Add"</button>
      </footer>
    </form>
  </dialog.Dialog>
}
