// The fields for a result, whether it's new, a replacement, or being edited or corrected.
import editing { Draft }
import ../../share/kinds { Kind }
import ../../src/recording { Entry }
import ../../src/records { Details, Recipe }
import ../../src/steps { ListedStep }
import ./forecast { EntryForecast }
import ./input_picker { InputPicker, inputs_field }
import ./layout { Field }

pub view DetailsFields(edit details: Draft<Details>) {
  <div class="field-pair">
    <Field label="Title" value={edit @details.title} required autocomplete="off"/>
    <div>
      <label>
        "Kind"
        <select value={edit @details.kind}>
          for kind in Kind.all { <option value={kind.name}>{kind.label}</option> }
        </select>
      </label>
    </div>
  </div>
  <Field
    label="Where it's kept"
    placeholder="A path, a URL or a DOI, if it has one"
    value={edit @details.location}
  />
  <div><label>"Description" <textarea value={edit @details.description}></textarea></label></div>
}

// The children go under the inputs. A form that `is_outdated` can't be saved, so it has no
// forecast.
pub view EntryFields(
  edit entry: Draft<Entry>,
  listed: List<ListedStep>,
  reach_changes: Int,
  is_outdated: Bool = false,
  children: view(),
) {
  live inputs = inputs_field(@entry.recipe, @entry.strays, on.pick: {
    @entry.recipe.inputs.set(value.chosen)
    @entry.strays.set(value.strays)
  })

  <DetailsFields details={edit @entry.details}/>
  <hgroup>
    <h2>"How it was made"</h2>
    <p>"Defects are traced through this, so check it. A later correction can't clear a result."</p>
  </hgroup>
  <SoftwareFields recipe={edit @entry.recipe} listed={listed}/>
  <InputPicker inputs={@inputs}/>
  children()
  if not is_outdated and @inputs.recipe_to_save is some(recipe) {
    <EntryForecast recipe={recipe} has_strays={@inputs.has_strays} reach_changes={reach_changes}/>
  }
}

pub view SoftwareFields(edit recipe: Draft<Recipe>, listed: List<ListedStep>) {
  <Field
    label="Software version"
    class="version"
    placeholder="2.4.1"
    value={edit @recipe.version}
    required
    autocomplete="off"
  />
  <fieldset class="step-choices">
    <legend>"Steps used"</legend>
    for step in listed {
      <label title={step.wording.purpose}>
        <input type="checkbox" value="{step.number}" checked={edit @recipe.steps}/>
        {step.wording.name}
      </label>
    }
    if listed.is_empty() {
      <p class="alert warning">
        "A maintainer has to list the steps before anything can be recorded."
      </p>
    }
  </fieldset>
}
