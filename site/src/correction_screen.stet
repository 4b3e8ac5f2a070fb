// Correcting a mistake in how a result was recorded.
import drafts
import editing { Draft }
import router
import widgets/toasts
import ../../src/corrections { CorrectionEntry }
import ../../src/records { Recipe, ResultNumber }
import ../../src/results
import ../../src/steps
import ./forecast { Warning, look_ahead }
import ./input_picker { InputPicker, inputs_field }
import ./layout { Field, Shell }
import ./result_form { SoftwareFields }
import ./result_parts { ResultLink }

view CorrectionScreen(number: ResultNumber) at "/results/{number}/correct" in Shell {
  live start = await Server.corrections.correction_start(number)
  live listed = await Server.steps.list()
  live reach_changes = await Server.results.reach_changes()

  // The form doesn't follow the query, so that it's refused after a correction from elsewhere.
  var opened = @start
  var draft = Draft<CorrectionEntry>.blank().preset((edit new) => {
    new.recipe.set(@opened.recipe)
    new.revision.set(@opened.revision)
  })

  live inputs = inputs_field(@draft.recipe, @draft.strays, on.pick: {
    @draft.recipe.inputs.set(value.chosen)
    @draft.strays.set(value.strays)
  })

  var warned_of: Recipe? = none

  <title>"Correct R{number}"</title>
  <hgroup>
    <h1>"Correct the record"</h1>
    <p>"For " <ResultLink shown={@start.summary}/> ". Everyone will see what changed, and why."</p>
  </hgroup>
  <form
    class="long-form"
    edits={edit @draft}
    key={number}
    on.submit={
      // If she's ahead of the forecast, the server's refusal is her warning.
      sent = @draft.recipe.value()
      await Server.corrections.correct(
        number,
        form,
        is_unwarned: sent != @warned_of,
      ) catch refusal {
        if refusal.code == "warning" { @warned_of = sent }
        fail refusal
      }

      toasts.show("R{number} has been corrected.", kind: :success)
      router.push("/results/{number}")
    }
  >
    <drafts.Autosave name="correction"/>
    <p class="alert purpose">
      <span>
        "This is for a mistake in the record. Anything that you've run again is a replacement"
        if @start.summary.status is not :replaced {
          ", so " <a href="/results/{number}/replace">"record a replacement"</a> " for that"
        }
        "."
      </span>
    </p>
    <SoftwareFields recipe={edit @draft.recipe} listed={@listed}/>
    <InputPicker inputs={@inputs} before={number}/>
    <Field label="Reason" value={edit @draft.reason} required autocomplete="off"/>
    if @draft.revision.value() != @start.revision {
      <div class="alert warning outdated" role="status">
        <span>"The record has changed, so this form can't be saved."</span>
        <button
          type="button"
          class="small end"
          on.click={
            @opened = @start
            form.reset()
          }
        >
          "Start again"
        </button>
      </div>
    }
    <footer>
      // Here the suggestions for an input can't cover the warning and leave the button in reach.
      if @inputs.recipe_to_save is some(recipe) {
        <CorrectionWarning
          recipe={recipe}
          reach_changes={@reach_changes}
          warned_of={edit @warned_of}
        />
      }
      <button
        type="button"
        on.click={
          form.reset()
          router.push("/results/{number}")
        }
      >
        "Cancel"
      </button>
      // A double click's second half would confirm a warning that she has had no time to see.
      <button class="primary" on.click={if event.click_count > 1 { event.prevent_default() }}>
        "Save correction"
      </button>
    </footer>
  </form>
}

// A correction gets no all-clear, since one that would clear its result is refused. `warned_of` is
// the recipe that she was last warned of, or none once the form's is clear.
view CorrectionWarning(recipe: Recipe, reach_changes: Int, edit warned_of: Recipe?) {
  live ahead = look_ahead(recipe, reach_changes)

  task note_warning {
    restart on @ahead.latest, @ahead.is_stale

    if @ahead.latest is some(answer) and not @ahead.is_stale {
      @warned_of = if answer.is_suspect() { answer.asked } else { none }
    }
  }

  if @ahead.latest is some(answer) and answer.is_suspect() {
    <Warning forecast={answer.forecast} is_stale={@ahead.is_stale}>
      "With this record it's suspect, and no later correction can clear it."
    </Warning>
  }
}
