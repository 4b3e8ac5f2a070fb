// Recording a new result, and recording the replacement for an old one.
import drafts
import editing { Draft }
import router
import widgets/toasts
import ../../src/recording { Entry, ReplacementStart }
import ../../src/records { ResultNumber }
import ../../src/results { Input }
import ../../src/stand_ins { StandIn }
import ../../src/steps
import ./layout { Shell }
import ./result_form { EntryFields }
import ./result_parts { ResultLink }

// With `input`, the form begins with that result among its inputs.
view RecordScreen(input: ResultNumber? = none) at "/record" in Shell {
  live listed = await Server.steps.list()
  live reach_changes = await Server.results.reach_changes()
  var draft = Draft<Entry>.blank().preset((edit new) => {
    new.details.kind.set(:catalog)
    if input is some(number) { new.recipe.inputs.set([number]) }
  })

  <title>"Record a result"</title>
  <h1>"Record a result"</h1>
  <form
    class="long-form"
    edits={edit @draft}
    key={1}
    on.submit={
      number = await Server.recording.record(form)
      router.push("/results/{number}")
    }
  >
    <drafts.Autosave name="new result"/>
    <EntryFields entry={edit @draft} listed={@listed} reach_changes={@reach_changes}/>
    <footer>
      <button
        type="button"
        on.click={
          form.reset()
          router.push("/results")
        }
      >
        "Cancel"
      </button>
      <button class="primary">"Record result"</button>
    </footer>
  </form>
}

// The version is left blank, so that she gives the one that she really ran.
view ReplaceScreen(number: ResultNumber) at "/results/{number}/replace" in Shell {
  live start = await Server.recording.replacement_start(number)
  live listed = await Server.steps.list()
  live reach_changes = await Server.results.reach_changes()
  var draft = Draft<Entry>.blank().preset((edit new) => {
    new.details.set(@start.details)
    fill_in_recipe(edit new, @start)
  })

  // Until she has entered something, the form takes in a correction by itself.
  var opened_revision = @start.revision
  var has_filled_in = false
  live is_outdated = @draft.revision.value() != @start.revision

  <title>"Replace R{number}"</title>
  <hgroup>
    <h1>"Record a replacement"</h1>
    <p>
      "For " <ResultLink shown={@start.previous}/>
      ", made with {@start.previous.version}. Results that were built on it won't be cleared by this."
    </p>
  </hgroup>
  if @start.previous.status is :replaced {
    <p class="alert warning">"This result already has a replacement."</p>
  }
  <form
    class="long-form"
    edits={edit @draft}
    key={number}
    on.submit={
      replacement = await Server.recording.replace(number, form)
      toasts.show("R{replacement} has replaced R{number}.", kind: :success)
      router.push("/")
    }
  >
    <drafts.Autosave name="replacement"/>
    <p class="alert purpose">
      <span>
        "If you haven't run anything again, and R{number} was only recorded wrongly, "
        <a href="/results/{number}/correct">"correct its record"</a>
        " instead."
      </span>
    </p>
    <EntryFields
      entry={edit @draft}
      listed={@listed}
      reach_changes={@reach_changes}
      is_outdated={@is_outdated}
    >
      for input in @start.old_inputs key input.used.number {
        <SwapNotice input={input} chosen={@draft.recipe.inputs.value() else []}/>
      }
      for stand_in in @start.stand_ins key stand_in.suspect.number {
        <StandInNotice stand_in={stand_in} chosen={@draft.recipe.inputs.value() else []}/>
      }
      if @is_outdated {
        <div class="alert warning outdated" role="status">
          <span>
            "R{number} has been corrected since you began, so this can't be saved as it is."
          </span>
          <button
            type="button"
            class="small end"
            on.click={
              fill_in_recipe(edit @draft, @start)
              @has_filled_in = true
            }
          >
            "Fill in the corrected steps and inputs"
          </button>
        </div>
      } else if @has_filled_in or @opened_revision != @start.revision {
        <p class="alert" role="status">
          "R{number} has been corrected since you began, and its corrected steps and inputs were filled in."
        </p>
      }
    </EntryFields>
    <footer>
      <button
        type="button"
        on.click={
          form.reset()
          router.push("/results/{number}")
        }
      >
        "Cancel"
      </button>
      <button class="primary">"Record replacement"</button>
    </footer>
  </form>
}

fn fill_in_recipe(edit entry: Draft<Entry>, start: ReplacementStart) {
  entry.recipe.steps.set(start.steps)
  entry.recipe.inputs.set(start.inputs)
  entry.strays.set([])
  entry.revision.set(start.revision)
}

// Points out an input that has been replaced, since a wrong one could clear a bad result. Once she
// has begun the form, a newer replacement is no longer filled in.
view SwapNotice(input: Input, chosen: List<ResultNumber>) {
  newest = input.newest else return

  <p class="alert swap">
    if chosen.has(newest.number) {
      "R{input.used.number} has been replaced, so R{newest.number} was filled in. Change that if your rerun used the old one."
    } else {
      "R{input.used.number} has been replaced by R{newest.number}, which isn't among these inputs. Pick it if your rerun used it."
    }
  </p>
}

view StandInNotice(stand_in: StandIn, chosen: List<ResultNumber>) {
  (clear, suspect) = (stand_in.clear.number, stand_in.suspect.number)

  <p class="alert swap">
    if chosen.has(clear) {
      "R{clear} stands in for the suspect R{suspect}, so it was filled in. Change that if your rerun used another."
    } else {
      "R{clear} stands in for the suspect R{suspect}, but isn't among these inputs. Pick it if your rerun used it."
    }
  </p>
}
