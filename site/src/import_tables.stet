// What she's shown of a sheet: its mistakes, what it would record, and what it did record.
import extra/data_table { column }
import ../../src/imports { Imported, PreviewRow }
import ../../src/sheet_cells { Mistake, Mistakes }
import ../../src/summaries { DefectSummary }
import ./defect_parts { DefectLink }
import ./result_parts { ResultLink, StatusBadges }

pub view MistakeList(mistakes: Mistakes) {
  live unlisted = mistakes.count - mistakes.first.size

  <div class="stack" id="mistakes">
    <h2 role="status">"{mistakes.count.with_noun("mistake", "mistakes")} to put right"</h2>
    <ul class="list">
      for i, mistake in mistakes.first key i {
        <li><div><strong>"{place_of(mistake)}: "</strong>{mistake.message}</div></li>
      }
    </ul>
    if @unlisted > 0 { <p>"And {@unlisted.with_commas()} more."</p> }
  </div>
}

fn place_of(mistake: Mistake) -> Text {
  row = mistake.row else return "Whole sheet"
  if mistake.column is some(named) { "Row {row}, {named.name}" } else { "Row {row}" }
}

pub view PreviewRows(rows: List<PreviewRow>, defects: List<DefectSummary>) {
  live replacing = rows.count(row => row.replaces is not none)
  live suspect = rows.count(row => row.is_suspect)
  live alike = rows.count(row => row.matches is not none)
  live columns = [
    column("row", "Row", width: 64),
    column("title", "Title", cell_class: "wrap"),
    column("version", "Version", sortable: false),
    column("replaces", "Replaces"),
    column("is_suspect", "Would be", cell_class: "wrap"),
    column("matches", "Looks like"),
  ]
  live table = data_table.table(rows, row => "{row.row}", @columns)

  <div class="stack" id="preview">
    <h2 role="status">"No mistakes, and nothing saved yet"</h2>
    <dl class="stats">
      <div><dt>"New results"</dt><dd>{(rows.size - @replacing).with_commas()}</dd></div>
      <div><dt>"Replacements"</dt><dd>{@replacing.with_commas()}</dd></div>
      <div><dt>"Would be suspect"</dt><dd>{@suspect.with_commas()}</dd></div>
    </dl>
    if @suspect > 0 {
      <div class="alert warning reached">
        <div>
          <strong>"You can import this, but these defects would make rows suspect."</strong>
          for defect in defects { <p><DefectLink shown={defect}/></p> }
        </div>
      </div>
    }
    if @alike > 0 {
      <p class="alert warning alike">
        "{@alike.with_noun("row has", "rows have")} the same title, version and location as a result that you've already recorded. Check under “Looks like”, since a duplicate can never be deleted."
      </p>
    }
    <data_table.Table table={@table} label="Rows to import">
      view cell(row, field) {
        match field {
          "row" => "{row.row}"
          "version" => <span class="version">"{row.version}"</span>
          "replaces" => if row.replaces is some(number) {
            <a href="/results/{number}">"R{number}"</a>
          }
          "is_suspect" => <span class="badges">
            if row.is_suspect {
              <span class="badge danger">"Suspect"</span>
              " by {row.defects.map(defect => "D{defect}").join(", ")}"
            } else {
              <span class="badge success">"Clear"</span>
            }
          </span>
          "matches" => if row.matches is some(number) {
            <a href="/results/{number}">"R{number}"</a>
          }
          else => "{@table.cell_text(row, field)}"
        }
      }
    </data_table.Table>
    <data_table.Footer table={@table}/>
  </div>
}

// The reply to a confirmation may be an old one that was sent again, so it has no statuses.
pub view SavedRows(imported: List<Imported>) {
  live saved = Server.imports.outcome(imported)
  live columns = [
    column("row", "Row", width: 64),
    column("summary.title", "Result", cell_class: "wrap"),
    column("summary.status", "Status"),
  ]
  live table = data_table.table(@saved, row => "{row.row}", @columns)

  <p class="alert success" role="status">"Saved {imported.size.with_noun("result", "results")}."</p>
  <data_table.Table table={@table} label="Imported rows">
    view cell(row, field) {
      match field {
        "row" => "{row.row}"
        "summary.title" => <ResultLink shown={row.summary}/>
        else => <StatusBadges shown={row.summary}/>
      }
    }
  </data_table.Table>
  <data_table.Footer table={@table}/>
}
