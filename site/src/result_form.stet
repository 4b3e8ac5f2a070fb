// The fields for a result, whether it's new, a replacement, or being edited or corrected.
import editing { Draft }
import ../../share/kinds { Kind }
import ../../src/recording { Entry }
import ../../src/records { Details, Recipe }
import ../../src/results
import ../../src/steps { ListedStep }
import ./defect_parts { DefectLink }
import ./input_picker { InputPicker, inputs_field }
import ./layout { Field }
import ./result_parts { ResultLink }

pub view DetailsFields(edit details: Draft<Details>) {
  <div class="field-pair">
    <Field label="Title" value={edit @details.title} required autocomplete="off"/>
    <div>
      <label>
        "Kind"
        <select value={edit @details.kind}>
          for kind in Kind.all { <option value={kind.name}>{kind.label}</option> }
        </select>
      </label>
    </div>
  </div>
  <Field
    label="Where it's kept"
    placeholder="A path, a URL or a DOI, if it has one"
    value={edit @details.location}
  />
  <div><label>"Description" <textarea value={edit @details.description}></textarea></label></div>
}

// The children go under the inputs. A form that `is_outdated` can't be saved, so it has no
// forecast.
pub view EntryFields(
  edit entry: Draft<Entry>,
  listed: List<ListedStep>,
  reach_changes: Int,
  is_outdated: Bool = false,
  children: view(),
) {
  live inputs = inputs_field(@entry.recipe, @entry.strays, on.pick: {
    @entry.recipe.inputs.set(value.chosen)
    @entry.strays.set(value.strays)
  })

  <DetailsFields details={edit @entry.details}/>
  <hgroup>
    <h2>"How it was made"</h2>
    <p>"Defects are traced through this, so check it. A later correction can't clear a result."</p>
  </hgroup>
  <SoftwareFields recipe={edit @entry.recipe} listed={listed}/>
  <InputPicker inputs={@inputs}/>
  children()
  if not is_outdated and @inputs.recipe_to_save is some(recipe) {
    <Forecast recipe={recipe} has_strays={@inputs.has_strays} reach_changes={reach_changes}/>
  }
}

pub view SoftwareFields(edit recipe: Draft<Recipe>, listed: List<ListedStep>) {
  <Field
    label="Software version"
    class="version"
    placeholder="2.4.1"
    value={edit @recipe.version}
    required
    autocomplete="off"
  />
  <fieldset class="step-choices">
    <legend>"Steps used"</legend>
    for step in listed {
      <label title={step.wording.purpose}>
        <input type="checkbox" value="{step.number}" checked={edit @recipe.steps}/>
        {step.wording.name}
      </label>
    }
    if listed.is_empty() {
      <p class="alert warning">
        "A maintainer has to list the steps before anything can be recorded."
      </p>
    }
  </fieldset>
}

// A correction gets no all-clear, since one that would clear its result is refused. Nor do inputs
// that name no result. `on.warn` is given the recipe that it has warned of, or none once it's
// clear.
pub view Forecast(
  recipe: Recipe,
  has_strays: Bool,
  reach_changes: Int,
  is_correction: Bool = false,
  on.warn: Recipe?,
) {
  var latest: results.Forecast? = none
  var is_stale = false

  // This isn't a live query, since a form that has a list can't be sent while one is loading.
  task look_ahead {
    restart on recipe, reach_changes

    asked = recipe
    @is_stale = true
    loop {
      found = await Server.results.forecast(asked) catch _ {
        await sleep(5s)
        continue
      }

      (@latest, @is_stale) = (found, false)
      on.warn(if is_warning(found) { asked } else { none })

      // Someone may yet record the result that has that number.
      if not found.has_unknown_input { return }
      await sleep(5s)
    }
  }

  forecast = @latest else return

  if not is_warning(forecast) {
    if is_correction { return }
    is_withheld = @is_stale or forecast.has_unknown_input or has_strays
    <p class="alert success forecast" class.stale={is_withheld} role="status">
      "No known defect reaches this result."
    </p>
  } else {
    <div class="alert warning forecast" class.stale={@is_stale} role="status">
      <div>
        <strong>
          if is_correction {
            "With this record it's suspect, and no later correction can clear it."
          } else {
            "You can record this, but it will be suspect."
          }
        </strong>
        for defect in forecast.defects {
          <p>"{defect.step} has a defect in this version: " <DefectLink shown={defect}/></p>
        }
        for input in forecast.suspect_inputs {
          <p>"This input is suspect: " <ResultLink shown={input}/></p>
        }
      </div>
    </div>
  }
}

fn is_warning(forecast: results.Forecast) -> Bool {
  not forecast.defects.is_empty() or not forecast.suspect_inputs.is_empty()
}
