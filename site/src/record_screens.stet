// Recording a new result, and recording the replacement for an old one.
import drafts
import editing { Draft }
import router
import widgets/toasts
import ../../src/recording { Entry, ReplacementStart }
import ../../src/records { ResultNumber }
import ../../src/results
import ../../src/steps
import ./layout { Shell }
import ./result_form { EntryFields }
import ./result_parts { ResultLink }

// With `input`, the form begins with that result among its inputs.
view RecordScreen(input: ResultNumber? = none) at "/record" in Shell {
  live listed = await Server.steps.list()
  live reach_changes = await Server.results.reach_changes()
  var draft = Draft<Entry>.blank().preset((edit new) => {
    new.details.kind.set(:catalog)
    if input is some(number) { new.recipe.inputs.set([number]) }
  })

  <title>"Record a result"</title>
  <h1>"Record a result"</h1>
  <form
    class="long-form"
    edits={edit @draft}
    key={1}
    on.submit={
      number = await Server.recording.record(form)
      router.push("/results/{number}")
    }
  >
    <drafts.Autosave name="new result"/>
    <EntryFields entry={edit @draft} listed={@listed} reach_changes={@reach_changes}/>
    <footer>
      <button
        type="button"
        on.click={
          form.reset()
          router.push("/results")
        }
      >
        "Cancel"
      </button>
      <button class="primary">"Record result"</button>
    </footer>
  </form>
}

// How a replacement's form stands to the corrections of its result.
type Freshness = as_opened | outdated | filled_in

// The version is left blank, so that she gives the one that she really ran.
view ReplaceScreen(number: ResultNumber) at "/results/{number}/replace" in Shell {
  live start = await Server.recording.replacement_start(number)
  live listed = await Server.steps.list()
  live reach_changes = await Server.results.reach_changes()
  var draft = Draft<Entry>.blank().preset((edit new) => {
    new.details.set(@start.details)
    fill_in_recipe(edit new, @start)
  })

  // This is none once she has had a correction filled in. Until she has entered something, the form
  // takes one in by itself.
  var opened_revision: Int? = @start.revision
  live freshness: Freshness = if @draft.revision.value() != @start.revision {
    :outdated
  } else if @opened_revision != @start.revision {
    :filled_in
  } else {
    :as_opened
  }

  <title>"Replace R{number}"</title>
  <hgroup>
    <h1>"Record a replacement"</h1>
    <p>
      "For " <ResultLink shown={@start.previous}/>
      ", made with {@start.previous.version}. Results that were built on it won't be cleared by this."
    </p>
  </hgroup>
  if @start.previous.status is :replaced {
    <p class="alert warning">"This result already has a replacement."</p>
  }
  <form
    class="long-form"
    edits={edit @draft}
    key={number}
    on.submit={
      replacement = await Server.recording.replace(number, form)
      toasts.show("R{replacement} has replaced R{number}.", kind: :success)
      router.push("/")
    }
  >
    <drafts.Autosave name="replacement"/>
    <p class="alert purpose">
      <span>
        "If you haven't run anything again, and R{number} was only recorded wrongly, "
        <a href="/results/{number}/correct">"correct its record"</a>
        " instead."
      </span>
    </p>
    <EntryFields
      entry={edit @draft}
      listed={@listed}
      reach_changes={@reach_changes}
      is_outdated={@freshness is :outdated}
    >
      <SwapNotices start={@start} chosen={@draft.recipe.inputs.value() else []}/>
      <CorrectionNotice
        number={number}
        freshness={@freshness}
        on.fill_in={
          fill_in_recipe(edit @draft, @start)
          @opened_revision = none
        }
      />
    </EntryFields>
    <footer>
      <button
        type="button"
        on.click={
          form.reset()
          router.push("/results/{number}")
        }
      >
        "Cancel"
      </button>
      <button class="primary">"Record replacement"</button>
    </footer>
  </form>
}

fn fill_in_recipe(edit entry: Draft<Entry>, start: ReplacementStart) {
  entry.recipe.steps.set(start.steps)
  entry.recipe.inputs.set(start.inputs)
  entry.strays.set([])
  entry.revision.set(start.revision)
}

view CorrectionNotice(number: ResultNumber, freshness: Freshness, on.fill_in) {
  match freshness {
    :as_opened => {}
    :outdated => <div class="alert warning outdated" role="status">
      <span>"R{number} has been corrected since you began, so this can't be saved as it is."</span>
      <button type="button" class="small end" on.click={on.fill_in()}>
        "Fill in the corrected steps and inputs"
      </button>
    </div>
    :filled_in => <p class="alert" role="status">
      "R{number} has been corrected since you began, and its corrected steps and inputs were filled in."
    </p>
  }
}

// Points out each input that's advised in place of another, since a wrong one could clear a bad
// result. Once she has begun the form, newer advice is no longer filled in.
view SwapNotices(start: ReplacementStart, chosen: List<ResultNumber>) {
  live swaps = swaps_in(start)

  for i, swap in @swaps key i {
    <p class="alert swap">{swap.notice(is_chosen: chosen.has(swap.advised))}</p>
  }
}

type Cause = replacement | stand_in

data Swap { cause: Cause, advised: ResultNumber, other: ResultNumber }

fn swaps_in(start: ReplacementStart) -> List<Swap> {
  replacements = start.old_inputs.filter_map(input => {
    some(Swap { cause: :replacement, advised: (try input.newest).number, other: input.used.number })
  })

  replacements + start.stand_ins.map(it => Swap {
    cause: :stand_in,
    advised: it.clear.number,
    other: it.suspect.number,
  })
}

fn Swap.notice(self, is_chosen: Bool) -> Text {
  match (@cause, is_chosen) {
    (:replacement, true) => "R{@other} has been replaced, so R{@advised} was filled in. Change that if your rerun used the old one."
    (:replacement, false) => "R{@other} has been replaced by R{@advised}, which isn't among these inputs. Pick it if your rerun used it."
    (:stand_in, true) => "R{@advised} stands in for the suspect R{@other}, so it was filled in. Change that if your rerun used another."
    (:stand_in, false) => "R{@advised} stands in for the suspect R{@other}, but isn't among these inputs. Pick it if your rerun used it."
  }
}
