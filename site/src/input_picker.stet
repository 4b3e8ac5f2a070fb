// Picks a result's inputs from a search, or takes numbers that are typed or pasted, as in "R2, R7".
import calls
import editing { Draft }
import unicode
import widgets/combobox { MultiSelect, Option }
import ../../src/records { Recipe, ResultNumber }
import ../../src/search
import ../../src/summaries { ResultSummary }
import ./result_parts { StatusBadges }

// What a form's draft keeps of its inputs field. `strays` has the words that were left there and
// name no result.
pub data Picked { chosen: List<ResultNumber>, strays: List<Text> }

// All that's in a form's inputs field: what the draft has, and what's still being typed.
pub helper inputs_field(recipe: Draft<Recipe>, strays: Draft<List<Text>>, on.pick: Picked) {
  pub var typed = ""
  pub live named = number_in(@typed)
  pub live picked = Picked { chosen: recipe.inputs.value() else [], strays: strays.value() else [] }

  // Leaving the field picks what's typed there, so saving the form takes that too.
  pub live recipe_to_save = recipe.value().map(it => with_input(it, @named))
  pub live has_strays = not @picked.strays.is_empty() or (@named is none and not @typed.is_blank())

  pub fn search(words: Str) { @typed = words }

  pub fn choose(options: List<Option>) {
    on.pick(Picked {
      chosen: Set.of(options.filter_map(option => number_in(option.value))).keys(),
      strays: options.filter(option => number_in(option.value) is none).map(option => option.label),
    })
  }
}

fn with_input(recipe: Recipe, input: ResultNumber?) -> Recipe {
  added = input else return recipe
  Recipe { ..recipe, inputs: Set.of(recipe.inputs + [added]).keys() }
}

// With `before`, it offers only the results that were recorded before that one.
pub view InputPicker(inputs: inputs_field, before: ResultNumber? = none) {
  live chosen = inputs.picked.chosen
  var offered: List<ResultSummary>? = none
  var known = List<ResultSummary>()

  // This isn't a live query, since a form that has a list can't be sent while one is loading.
  task look_up {
    restart on inputs.typed, @chosen

    @offered = none
    words = if inputs.named is some(number) { "R{number}" } else { inputs.typed }
    found = await Server.search.inputs(words, @chosen, before)
    @known = found.offered + found.chosen
    @offered = found.offered
  }

  <div class="stack input-picker">
    <label for="inputs">"Earlier results that fed it"</label>
    <MultiSelect
      id="inputs"
      placeholder="Search, or paste numbers such as R2, R7"
      allows_custom={true}
      chosen={
        @chosen.map(number => option_for(number, @known))
          + inputs.picked.strays.map(it => Option { value: it, label: it })
      }
      options={@offered.map(found => suggestions(inputs.named, found, @known))}
      on.search={inputs.search(value)}
      on.change={inputs.choose(value)}
    >
      view chip(option) {
        <span class.danger={number_in(option.value) is none}>{option.label}</span>
      }
      view row(option) {
        <span>{option.label}</span>
        if @known.first_where(it => number_in(option.value) == it.number) is some(shown) {
          <small class="muted end">
            if @chosen.has(shown.number) { "Already an input" } else { {shown.author} }
          </small>
          <StatusBadges shown={shown}/>
        } else {
          <small class="muted end">"No earlier result has this number"</small>
        }
      }
    </MultiSelect>
  </div>
}

// Enter takes the first suggestion, so the result that she has `named` comes first, even if it
// isn't on offer. Its value has a small r, since the list leaves out the values that are chosen.
fn suggestions(
  named: ResultNumber?,
  offered: [ResultSummary],
  known: [ResultSummary],
) -> List<Option> {
  others = offered.filter(it => it.number != named).map(it => option_for(it.number, offered))
  number = named else return others
  [Option { ..option_for(number, known), value: "r{number}" }] + others
}

// Until the server has sent a result's title, it goes by its number.
fn option_for(number: ResultNumber, known: [ResultSummary]) -> Option {
  title = known.first_where(it => it.number == number)?.title else ""
  Option { value: "R{number}", label: "R{number} {title}" }
}

// The R is needed, since a bare number may be part of a search, as for NGC 6397.
fn number_in(text: Str) -> ResultNumber? {
  code = unicode.trim(text).upper_ascii()
  ResultNumber(try (try code.strip_prefix("R")).to_int())
}
