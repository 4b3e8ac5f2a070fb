// Picks a result's inputs from a search, or takes numbers that are typed or pasted, as in "R2, R7".
import calls
import unicode
import widgets/combobox { MultiSelect, Option }
import ../../src/records { ResultNumber }
import ../../src/search
import ../../src/summaries { ResultSummary }
import ./result_parts { StatusBadges }

// `strays` has the words that were left in the field and name no result.
pub data Picked { chosen: List<ResultNumber>, strays: List<Text> }

// Leaving the field picks what's `typed` there, so this is what saving the form would take.
pub fn Picked.with_typed(self, typed: Str) -> Picked {
  if number_in(typed) is some(number) {
    return Picked { ..self, chosen: Set.of(@chosen + [number]).keys() }
  }

  if typed.is_blank() { self } else { Picked { ..self, strays: @strays + [Text(typed)] } }
}

// With `before`, it offers only the results that were recorded before that one.
pub view InputPicker(
  chosen: List<ResultNumber>,
  strays: List<Text>,
  edit typed: Text,
  before: ResultNumber?,
  on.change: Picked,
) {
  var offered: List<ResultSummary>? = none
  var known = List<ResultSummary>()
  live named = number_in(@typed)

  // This isn't a live query, since a form that has a list can't be sent while one is loading.
  task look_up {
    restart on @typed, chosen

    @offered = none
    words = if @named is some(number) { "R{number}" } else { @typed }
    found = await Server.search.inputs(words, chosen, before)
    @known = found.offered + found.chosen
    @offered = found.offered
  }

  fn choose(options: List<Option>) {
    on.change(Picked {
      chosen: Set.of(options.filter_map(option => number_in(option.value))).keys(),
      strays: options.filter(option => number_in(option.value) is none).map(option => option.label),
    })
  }

  <div class="stack input-picker">
    <label for="inputs">"Earlier results that fed it"</label>
    <MultiSelect
      id="inputs"
      placeholder="Search, or paste numbers such as R2, R7"
      allows_custom={true}
      chosen={
        chosen.map(number => option_for(number, @known))
          + strays.map(it => Option { value: it, label: it })
      }
      options={@offered.map(found => suggestions(@named, found, @known))}
      on.search={@typed = value}
      on.change={choose(value)}
    >
      view chip(option) {
        <span class.danger={number_in(option.value) is none}>{option.label}</span>
      }
      view row(option) {
        <span>{option.label}</span>
        if @known.first_where(it => number_in(option.value) == it.number) is some(shown) {
          <small class="muted end">
            if chosen.has(shown.number) { "Already an input" } else { {shown.author} }
          </small>
          <StatusBadges shown={shown}/>
        } else {
          <small class="muted end">"No earlier result has this number"</small>
        }
      }
    </MultiSelect>
  </div>
}

// Enter takes the first suggestion, so the result that she has `named` comes first, even if it
// isn't on offer. Its value has a small r, since the list leaves out the values that are chosen.
fn suggestions(
  named: ResultNumber?,
  offered: [ResultSummary],
  known: [ResultSummary],
) -> List<Option> {
  others = offered.filter(it => it.number != named).map(it => option_for(it.number, offered))
  number = named else return others
  [Option { ..option_for(number, known), value: "r{number}" }] + others
}

// Until the server has sent a result's title, it goes by its number.
fn option_for(number: ResultNumber, known: [ResultSummary]) -> Option {
  title = known.first_where(it => it.number == number)?.title else ""
  Option { value: "R{number}", label: "R{number} {title}" }
}

// The R is needed, since a bare number may be part of a search, as for NGC 6397.
fn number_in(text: Str) -> ResultNumber? {
  code = unicode.trim(text).upper_ascii()
  ResultNumber(try (try code.strip_prefix("R")).to_int())
}
