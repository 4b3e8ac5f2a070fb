// Picks a result's inputs from a search, or takes numbers that are typed or pasted, as in "R2, R7".
import calls
import widgets/combobox { MultiSelect, Option }
import ../../src/records { ResultNumber }
import ../../src/search
import ../../src/summaries { ResultSummary }
import ./result_parts { StatusBadges }

// `strays` has the words that were left in the field and name no result.
pub data Picked { chosen: List<ResultNumber>, strays: List<Text> }

// With `before`, it offers only the results that were recorded before that one.
pub view InputPicker(
  chosen: List<ResultNumber>,
  strays: List<Text>,
  before: ResultNumber?,
  on.change: Picked,
) {
  var typed = ""
  var offered: List<ResultSummary>? = none
  var known = List<ResultSummary>()

  // This isn't a live query, since a form that has a list can't be sent while one is loading.
  task look_up {
    restart on @typed, chosen

    @offered = none
    found = await Server.search.inputs(@typed, chosen, before)
    @known = found.offered + found.chosen
    @offered = found.offered
  }

  fn choose(options: List<Option>) {
    on.change(Picked {
      chosen: Set.of(options.filter_map(number_in)).keys(),
      strays: options.filter(option => number_in(option) is none).map(option => option.label),
    })
  }

  <div class="stack input-picker">
    <label for="inputs">"Earlier results that fed it"</label>
    <MultiSelect
      id="inputs"
      placeholder="Search, or paste numbers such as R2, R7"
      allows_custom={true}
      chosen={
        chosen.map(number => option_for(number, @known))
          + strays.map(it => Option { value: it, label: it })
      }
      options={@offered.map(found => found.map(it => option_for(it.number, found)))}
      on.search={@typed = value}
      on.change={choose(value)}
    >
      view chip(option) {
        <span class.danger={number_in(option) is none}>{option.label}</span>
      }
      view row(option) {
        <span>{option.label}</span>
        if @known.first_where(it => number_in(option) == it.number) is some(shown) {
          <small class="muted end">{shown.author}</small>
          <StatusBadges shown={shown}/>
        }
      }
    </MultiSelect>
  </div>
}

// Until the server has sent a result's title, it goes by its number.
fn option_for(number: ResultNumber, known: [ResultSummary]) -> Option {
  title = known.first_where(it => it.number == number)?.title else ""
  Option { value: "R{number}", label: "R{number} {title}" }
}

// The R is needed, since a bare number may be part of a search, as for NGC 6397.
fn number_in(option: Option) -> ResultNumber? {
  code = option.value.upper_ascii()
  ResultNumber(try (try code.strip_prefix("R")).to_int())
}
