// Every result in the register. The search, the filters and the order are kept in the address.
import icons { Icon }
import locale
import extra/data_table { Column, FilterOption, Query, column }
import ../../share/kinds { Kind }
import ../../src/search
import ../../src/steps { ListedStep }
import ./layout { Shell }
import ./result_parts { KindIcon, ResultLink, StatusBadges }

fn columns_for(steps: [ListedStep]) -> List<Column> {
  kinds = Kind.all.map(kind => FilterOption { value: kind.name, label: kind.label })
  authors = [
    FilterOption { value: "me", label: "Me" },
    FilterOption { value: "others", label: "Others" },
  ]
  step_options =
    steps.map(step => FilterOption { value: "{step.number}", label: step.wording.name })
  [
    column("title", "Result", cell_class: "wrap"),
    column("status", "Status", filter: true, cell_class: "card-top"),
    column("kind", "Kind", options: kinds, cell_class: "wide-only"),
    column("author", "Author", options: authors),
    column("version", "Version"),
    column("step", "Step", options: step_options, hidden: true),
    column("recorded_at", "Recorded"),
  ]
}

view ResultsScreen(
  edit search: Text = "",
  edit filter: Text = "",
  edit sort: Text = "",
  edit page: Int = 1,
  edit page_size: Int = 25,
) at "/results" in Shell {
  live found = await Server.search.results(Query {
    search: @search,
    filter: @filter,
    sort: @sort,
    page: @page,
    page_size: @page_size,
  })

  live listed_steps = await Server.steps.list()
  live query = Query {
    search: @search,
    filter: @filter,
    sort: @sort,
    page: @page,
    page_size: @page_size,
  }

  live columns = columns_for(@listed_steps)
  live table = data_table.table(
    @found.rows,
    row => "{row.number}",
    @columns,
    @query,
    default_sort: "-recorded_at",
    server_total: @found.total,
    is_loading: @found.query != @query,
    on.query: (@search, @filter, @sort, @page, @page_size) = value.parts(),
  )

  <title>"Results"</title>
  <header>
    <hgroup>
      <h1>"Results"</h1>
      <p>"Everything that the collaboration has recorded."</p>
    </hgroup>
    <a class="button" href="/import"><Icon name={icons.file_up}/>"Import a sheet"</a>
    <a class="button primary" href="/record"><Icon name={icons.plus}/>"Record a result"</a>
  </header>
  <div class="row">
    <data_table.Search table={@table}/>
    for field in ["status", "kind", "author", "step"] {
      <data_table.Filter table={@table} field={field}/>
    }
  </div>
  <data_table.Table table={@table} label="Results" empty="No results have been recorded yet.">
    view cell(row, field) {
      match field {
        "title" => <ResultLink shown={row} class="row-link"/>
        "status" => <StatusBadges shown={row}/>
        "kind" => <span class="with-icon"><KindIcon kind={row.kind}/>{row.kind.label}</span>
        "version" => <span class="version">"{row.version}"</span>
        "recorded_at" => "{locale.moment_date(row.recorded_at)}"
        else => "{@table.cell_text(row, field)}"
      }
    }
  </data_table.Table>
  <data_table.Footer table={@table}/>
}
