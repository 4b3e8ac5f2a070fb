// Every defect, with how many results it has left to rerun.
import icons { Icon }
import locale
import router
import extra/data_table { column }
import ../../src/account
import ../../src/impact
import ../../src/steps
import ./defect_form { NewDefectDialog }
import ./defect_parts { DefectLink, FixBadge }
import ./layout { Shell }

view DefectsScreen() at "/defects" in Shell {
  live me = await Server.account.me()
  live listed = await Server.impact.list()
  live listed_steps = await Server.steps.list()
  live columns = [
    column("summary.title", "Defect", cell_class: "wrap", also_shows: ["tag"]),
    column("summary.step", "Step", filter: true),
    column("summary.versions.first", "From", sortable: false),
    column("summary.versions.fixed_in", "Fix", sortable: false),
    column("impact.remaining", "Left to rerun"),
    column("summary.posted_at", "Posted"),
  ]
  live table = data_table.table(@listed, row => "{row.summary.number}", @columns)
  var is_posting = false

  <title>"Defects"</title>
  <header>
    <hgroup>
      <h1>"Defects"</h1>
      <p>"Known bugs in the pipeline, and how far each has spread."</p>
    </hgroup>
    if @me.is_maintainer {
      <button class="primary" on.click={@is_posting = true}>
        <Icon name={icons.plus}/>"Post a defect"
      </button>
    }
  </header>
  <div class="row">
    <data_table.Search table={@table}/>
    <data_table.Filter table={@table} field="summary.step"/>
  </div>
  <data_table.Table table={@table} label="Defects" empty="No defects have been posted.">
    view cell(row, field) {
      match field {
        "summary.title" => <DefectLink shown={row.summary} class="row-link"/>
        "summary.versions.first" => <span class="version">"{row.summary.versions.first}"</span>
        "summary.versions.fixed_in" => <FixBadge shown={row.summary}/>
        "impact.remaining" => <span class="left" class.muted={row.impact.remaining == 0}>
          "{row.impact.remaining} of {row.impact.reached}"
        </span>
        "summary.posted_at" => "{locale.moment_date(row.summary.posted_at)}"
        else => "{@table.cell_text(row, field)}"
      }
    }
  </data_table.Table>
  <data_table.Footer table={@table}/>
  if @is_posting {
    <NewDefectDialog
      listed={@listed_steps}
      on.post={router.push("/defects/{value}")}
      on.close={@is_posting = false}
    />
  }
}
