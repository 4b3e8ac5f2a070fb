// Finding results. A survey makes thousands, so the server sends a page of them at a time.
import calls
import text_search
import extra/data_table { Query, ServerPage }
import server/backend { User }
import ./access
import ./records { Result, ResultNumber }
import ./register { Register }
import ./state { State }
import ./summaries { ResultSummary, status_of, summarize }

export query results(user: User, db: State, query: Query) -> ServerPage<ResultSummary> {
  register = access.register(db, user)
  var found = matching(register, query)
  order = query.order("-recorded_at")
  sort(edit found, register, order.field)
  if order.is_descending { found.reverse() }
  page = query.page_of(found)
  ServerPage { rows: summarize(register, page.rows), total: page.total, query: page.query }
}

pub data InputChoices { offered: List<ResultSummary>, chosen: List<ResultSummary> }

const max_offered = 20

// Offers results to use as inputs. An exact number comes first, and then the newest that are still
// in use. The rest are offered too, since someone may really have used one. A correction can only
// take those that came `before` its result.
export query inputs(
  user: User,
  db: State,
  typed: Text,
  chosen: List<ResultNumber>,
  before: ResultNumber? = none,
) -> InputChoices {
  register = access.register(db, user)
  (exact, picked) = (typed.trim().upper_ascii(), Set.of(chosen))
  var found = matching(register, Query { search: typed }).filter(number => not picked.has(number))
  if before is some(limit) { found.retain(number => number < limit) }
  found.sort_by(number => ("R{number}" != exact, register.at(number).fate != :in_use, -Int(number)))
  InputChoices {
    offered: summarize(register, found.first_items(max_offered)),
    chosen: summarize(register, register.numbers_where(saved => picked.has(saved.number))),
  }
}

// A result's title, author and location can't hold this many characters.
const max_search_length = 1_000

fn matching(register: Register, query: Query) -> List<ResultNumber> {
  // Reading a query's filter or its words takes time by the square of their length.
  room_for_every_box = 1_000 + 20 * register.steps.size
  if query.filter.size > room_for_every_box { fail calls.invalid("That filter is too long.") }
  if query.search.char_count() > max_search_length { return [] }

  var found = register.ledger.map(saved => saved.number)
  for facet in Facet.all {
    wanted = Set.of(query.filter_values(facet.name))
    if wanted.is_empty() { continue }
    found.retain(number => facet.values(register, register.at(number)).any(it => wanted.has(it)))
  }

  words = query.search_words()
  if not words.is_empty() {
    found.retain(number => has_words(register, register.at(number), words))
  }

  found
}

// What the table can be filtered by.
type Facet = status | kind | author | step

fn Facet.values(self, register: Register, saved: Result) -> List<Text> {
  match self {
    :status => [status_of(register, saved.number).name]
    :kind => [saved.details.kind.name]
    :author => [if register.is_mine(saved.number) { "me" } else { "others" }]
    :step => saved.recipe.steps.map(step => "{step}")
  }
}

fn has_words(register: Register, saved: Result, words: [Text]) -> Bool {
  author = register.name_of(saved.author_id)
  text = text_search.fold(
    "R{saved.number} {saved.details.title} {author} {saved.recipe.version} {saved.details.location}"
  )
  words.all(word => text.contains(word))
}

// The results begin in the order of their numbers, which is also that of their dates.
fn sort(edit found: List<ResultNumber>, register: Register, field: Str) {
  match field {
    "title" => found.sort_by(it => text_search.fold(register.at(it).details.title))
    "author" => found.sort_by(it => text_search.fold(register.name_of(register.at(it).author_id)))
    "kind" => found.sort_by(it => Int(register.at(it).details.kind))
    "version" => found.sort_by(it => register.at(it).recipe.version)
    "status" => found.sort_by(it => Int(status_of(register, it)))
    else => {}
  }
}
