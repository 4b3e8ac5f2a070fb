// The processing steps, which maintainers list.
import editing { Draft }
import icons { Icon }
import extra/data_table
import widgets/dialog
import ../../src/account
import ../../src/records { StepNumber }
import ../../src/steps { ListedStep }
import ./layout { Field, Shell }

view StepsScreen() at "/steps" in Shell {
  live me = await Server.account.me()
  live listed = await Server.steps.list()
  live columns = [
    data_table.column("wording.name", "Step", width: 220, cell_class: "wrap"),
    data_table.column("wording.purpose", "What it does", sortable: false, cell_class: "wrap"),
    data_table.column("result_count", "Used by", width: 130),
    data_table.actions_column("Edit"),
  ]
  live table = data_table.table(@listed, step => "{step.number}", @columns, is_paged: false)
  var is_adding = false
  var editing_number: StepNumber? = none

  <title>"Processing steps"</title>
  <header>
    <hgroup>
      <h1>"Processing steps"</h1>
      <p>"Results and defects both name their steps from this list, which maintainers keep."</p>
    </hgroup>
    if @me.is_maintainer {
      <button class="primary" on.click={@is_adding = true}>
        <Icon name={icons.plus}/>"Add a step"
      </button>
    }
  </header>
  <data_table.Table table={@table} label="Processing steps" empty="No steps have been listed yet.">
    view cell(step, field) {
      match field {
        "wording.name" => <strong>{step.wording.name}</strong>
        "result_count" => <a href="/results?filter=step:{step.number}">
          {step.result_count.with_noun("result", "results")}
        </a>
        "actions" => if @me.is_maintainer {
          <button
            class="ghost icon small"
            aria-label="Edit {step.wording.name}"
            on.click={@editing_number = step.number}
          >
            <Icon name={icons.pencil}/>
          </button>
        }
        else => "{@table.cell_text(step, field)}"
      }
    }
  </data_table.Table>
  if @is_adding { <NewStepDialog on.close={@is_adding = false}/> }
  for step in @listed if @editing_number == step.number {
    <EditStepDialog step={step} on.close={@editing_number = none}/>
  }
}

view NewStepDialog(on.close) {
  <dialog.AlertDialog aria-label="New step" on.close={on.close()}>
    <form
      on.submit={
        _ = await Server.steps.add(form)
        await on.close()
      }
    >
      <h2>"New step"</h2>
      <Field label="Name" name="name" required autocomplete="off"/>
      <Field label="What it does" name="purpose" autocomplete="off"/>
      <footer>
        <button type="button" on.click={on.close()}>"Cancel"</button>
        <button class="primary">"Add"</button>
      </footer>
    </form>
  </dialog.AlertDialog>
}

view EditStepDialog(step: ListedStep, on.close) {
  var draft = Draft.of(step.wording)

  <dialog.AlertDialog aria-label="Edit step" on.close={on.close()}>
    <form
      edits={edit @draft}
      key={step.number}
      on.submit={
        await Server.steps.reword(step.number, form)
        await on.close()
      }
    >
      <h2>"Edit step"</h2>
      <Field label="Name" value={edit @draft.name} required autocomplete="off"/>
      <Field label="What it does" value={edit @draft.purpose} autocomplete="off"/>
      <footer>
        <button type="button" on.click={on.close()}>"Cancel"</button>
        <button class="primary">"Save"</button>
      </footer>
    </form>
  </dialog.AlertDialog>
}
