// One defect: what it reaches, and who still has results to rerun.
import avatar { Avatar }
import locale
import extra/data_table { Query, ServerPage, column }
import ../../src/account
import ../../src/impact { Affected, AuthorsShare, Event, Impact }
import ../../src/records { DefectNumber }
import ../../src/steps
import ./defect_actions { DefectActions }
import ./defect_parts { FixBadge }
import ./layout { Shell }
import ./result_parts { ResultLink, StatusBadges }

view DefectScreen(
  number: DefectNumber,
  edit page: Int = 1,
  edit page_size: Int = 25,
) at "/defects/{number}" in Shell {
  live defect = await Server.impact.page(number)
  live affected = await Server.impact.affected(number, Query { page: @page, page_size: @page_size })
  live me = await Server.account.me()
  live listed_steps = await Server.steps.list()
  live shown = @defect.summary

  <title>"D{number} {@shown.title}"</title>
  <header>
    <hgroup>
      <h1><span class="tag">"D{number}"</span>" {@shown.title}"</h1>
      <p class="byline">
        <FixBadge shown={@shown}/>"In {@shown.step}, from version {@shown.versions.first}"
      </p>
    </hgroup>
    if @me.is_maintainer { <DefectActions defect={@defect} listed={@listed_steps}/> }
  </header>
  if not @defect.report.description.is_blank() { <p class="prose">{@defect.report.description}</p> }
  if @shown.is_withdrawn {
    <p class="alert">"This has been withdrawn, so it doesn't make any result suspect."</p>
  } else {
    <Figures spread={@defect.impact}/>
    <section>
      <h2>"Results that it reaches"</h2>
      <AffectedTable
        found={@affected}
        on.query={(@page, @page_size) = (value.page, value.page_size)}
      />
    </section>
  }
  <div class="columns">
    <Shares shares={@defect.shares}/>
    <History events={@defect.history}/>
  </div>
}

view Figures(spread: Impact) {
  <dl class="stats">
    <div><dt>"Used the step"</dt><dd>{spread.direct.with_commas()}</dd></div>
    <div>
      <dt>"Derived from those"</dt><dd>{(spread.reached - spread.direct).with_commas()}</dd>
    </div>
    <div>
      <dt>"Replaced or retired"</dt><dd>{(spread.reached - spread.remaining).with_commas()}</dd>
    </div>
    <div><dt>"Left to rerun"</dt><dd>{spread.remaining.with_commas()}</dd></div>
  </dl>
}

view AffectedTable(found: ServerPage<Affected>, on.query: Query) {
  live columns = [
    column("summary.title", "Result", sortable: false, cell_class: "wrap"),
    column("summary.status", "Status", sortable: false, cell_class: "card-top"),
    column("summary.author", "Author", sortable: false),
    column("through", "Reached", sortable: false, has_data: false),
  ]
  live table = data_table.table(
    found.rows,
    row => "{row.summary.number}",
    @columns,
    found.query,
    server_total: found.total,
    on.query: on.query(value),
  )

  <data_table.Table
    table={@table}
    label="Results that it reaches"
    empty="It doesn't reach any result."
  >
    view cell(row, field) {
      match field {
        "summary.title" => <ResultLink shown={row.summary} class="row-link"/>
        "summary.status" => <StatusBadges shown={row.summary}/>
        "through" => <span class="reached">
          if row.through is some(input) {
            "Through R{input}"
          } else {
            "Made with {row.summary.version}"
          }
        </span>
        else => "{@table.cell_text(row, field)}"
      }
    }
  </data_table.Table>
  if found.total > found.rows.size { <data_table.Footer table={@table}/> }
}

view Shares(shares: List<AuthorsShare>) {
  <section id="shares">
    <h2>"Who has reruns left"</h2>
    if shares.is_empty() { <p class="muted">"Nobody."</p> }
    <ul class="list">
      for share in shares {
        <li>
          <Avatar name={share.name}/>
          <div>{share.name}</div>
          <strong>{share.remaining.with_commas()}</strong>
        </li>
      }
    </ul>
  </section>
}

view History(events: List<Event>) {
  <section id="history">
    <h2>"History"</h2>
    <ul class="list">
      for i, past in events key i {
        <li>
          <div>
            <span>{past.what}</span><small>"{past.who} · {locale.date_time(past.at)}"</small>
          </div>
        </li>
      }
    </ul>
  </section>
}
