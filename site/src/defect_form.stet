// The dialogs in which a maintainer writes a defect's report.
import calls
import editing { Draft }
import widgets/dialog
import ../../src/defects
import ../../src/impact
import ../../src/records { DefectNumber, Fault, Report }
import ../../src/steps { ListedStep }
import ./layout { Field }

pub view NewDefectDialog(listed: List<ListedStep>, on.post: DefectNumber, on.close) {
  var draft = Draft<Report>.blank()

  <dialog.AlertDialog aria-label="New defect" class="roomy" on.close={on.close()}>
    <form edits={edit @draft} key={1} on.submit={await on.post(await Server.defects.post(form))}>
      <h2>"New defect"</h2>
      <ReportFields report={edit @draft} listed={listed}/>
      <footer>
        <button type="button" on.click={on.close()}>"Cancel"</button>
        <button class="primary">"Post"</button>
      </footer>
    </form>
  </dialog.AlertDialog>
}

pub view ReviseDialog(number: DefectNumber, report: Report, listed: List<ListedStep>, on.close) {
  var draft = Draft.of(report)

  <dialog.AlertDialog aria-label="Revise D{number}" class="roomy" on.close={on.close()}>
    <form
      edits={edit @draft}
      key={number}
      on.submit={
        await Server.defects.revise(number, form)
        await on.close()
      }
    >
      <h2>"Revise D{number}"</h2>
      <ReportFields report={edit @draft} listed={listed}/>
      <footer>
        <button type="button" on.click={on.close()}>"Cancel"</button>
        <button class="primary">"Save"</button>
      </footer>
    </form>
  </dialog.AlertDialog>
}

view ReportFields(edit report: Draft<Report>, listed: List<ListedStep>) {
  <Field label="What goes wrong" value={edit @report.title} required autocomplete="off"/>
  <div>
    <label>
      "Faulty step"
      <select value={edit @report.fault.step} required>
        <option value="">"Choose a step"</option>
        for step in listed { <option value="{step.number}">{step.wording.name}</option> }
      </select>
    </label>
  </div>
  <div class="field-pair">
    <Field
      label="First version affected"
      placeholder="2.3"
      value={edit @report.fault.versions.first}
      required
      autocomplete="off"
    />
    <Field
      label="First version with the fix"
      placeholder="Blank if there's none yet"
      value={edit @report.fault.versions.fixed_in}
      autocomplete="off"
    />
  </div>
  if @report.fault.value() is some(fault) { <Forecast fault={fault}/> }
  <div><label>"Details" <textarea value={edit @report.description}></textarea></label></div>
}

view Forecast(fault: Fault) {
  live fresh = Server.impact.forecast(fault)
  live kept = calls.keep_previous(@fresh)

  spread = @kept.value else return

  <p
    class="alert forecast"
    class.warning={spread.remaining > 0}
    class.stale={@kept.is_stale}
    role="status"
  >
    if spread.remaining == 0 {
      "This doesn't reach any result that's in use."
    } else {
      "This reaches {spread.remaining.with_noun("result", "results")} in use, "
      "by {spread.authors.with_noun("person", "people")}."
    }
  </p>
}
