// The fields for a result, whether it's new, a replacement or being edited.
import calls
import editing { Draft }
import widgets/combobox
import ../../share/kinds { Kind }
import ../../src/recording { Entry }
import ../../src/records { Details, Recipe, ResultNumber }
import ../../src/results
import ../../src/search
import ../../src/steps { ListedStep }
import ../../src/summaries { ResultSummary }
import ./defect_parts { DefectLink }
import ./layout { Field }
import ./result_parts { ResultLink, StatusBadges }

pub view DetailsFields(edit details: Draft<Details>) {
  <div class="field-pair">
    <Field label="Title" value={edit @details.title} required autocomplete="off"/>
    <div>
      <label>
        "Kind"
        <select value={edit @details.kind}>
          for kind in Kind.all { <option value={kind.name}>{kind.label}</option> }
        </select>
      </label>
    </div>
  </div>
  <Field
    label="Where it's kept"
    placeholder="A path, a URL or a DOI, if it has one"
    value={edit @details.location}
  />
  <div><label>"Description" <textarea value={edit @details.description}></textarea></label></div>
}

// The children go under the inputs.
pub view EntryFields(edit entry: Draft<Entry>, listed: List<ListedStep>, children: view()) {
  <DetailsFields details={edit @entry.details}/>
  <hgroup>
    <h2>"How it was made"</h2>
    <p>"Defects are traced through this, so it can't be changed once it's recorded."</p>
  </hgroup>
  <Field
    label="Software version"
    class="version"
    placeholder="2.4.1"
    value={edit @entry.recipe.version}
    required
    autocomplete="off"
  />
  <fieldset class="step-choices">
    <legend>"Steps used"</legend>
    for step in listed {
      <label title={step.wording.purpose}>
        <input type="checkbox" value="{step.number}" checked={edit @entry.recipe.steps}/>
        {step.wording.name}
      </label>
    }
    if listed.is_empty() {
      <p class="alert warning">
        "A maintainer has to list the steps before anything can be recorded."
      </p>
    }
  </fieldset>
  <InputPicker
    chosen={@entry.recipe.inputs.value() else []}
    on.change={@entry.recipe.inputs.set(value)}
  />
  children()
  if @entry.recipe.value() is some(recipe) { <Forecast recipe={recipe}/> }
}

view Forecast(recipe: Recipe) {
  live fresh = Server.results.forecast(recipe)
  live kept = calls.keep_previous(@fresh)

  forecast = @kept.value else return

  if forecast.defects.is_empty() and forecast.suspect_inputs.is_empty() {
    <p class="alert success forecast" role="status">"No known defect reaches this result."</p>
  } else {
    <div class="alert warning forecast" role="status">
      <div>
        <strong>"You can record this, but it will be suspect."</strong>
        for defect in forecast.defects {
          <p>"{defect.step} has a defect in this version: " <DefectLink shown={defect}/></p>
        }
        for input in forecast.suspect_inputs {
          <p>"This input is suspect: " <ResultLink shown={input}/></p>
        }
      </div>
    </div>
  }
}

view InputPicker(chosen: List<ResultNumber>, on.change: List<ResultNumber>) {
  var typed = ""
  live fresh = Server.search.inputs(@typed, chosen)
  live kept = calls.keep_previous(@fresh)
  live known = @kept.value.map(found => found.offered + found.chosen) else []

  <div class="stack input-picker">
    <label for="inputs">"Earlier results that fed it"</label>
    <combobox.MultiSelect
      id="inputs"
      placeholder="Search by title, author or number"
      chosen={chosen.map(number => option_for(number, @known))}
      options={@fresh.map(found => found.offered.map(it => option_for(it.number, found.offered)))}
      on.search={@typed = value}
      on.change={on.change(
        value.filter_map(option => option.value.to_int().map(it => ResultNumber(it)))
      )}
    >
      view row(option) {
        <span>{option.label}</span>
        if @known.first_where(it => "{it.number}" == option.value) is some(shown) {
          <small class="muted end">{shown.author}</small>
          <StatusBadges shown={shown}/>
        }
      }
    </combobox.MultiSelect>
  </div>
}

// Until the server has sent a result's title, it goes by its number.
fn option_for(number: ResultNumber, known: [ResultSummary]) -> combobox.Option {
  title = known.first_where(it => it.number == number)?.title else ""
  combobox.Option { value: "{number}", label: "R{number} {title}" }
}
