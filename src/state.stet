// What the server saves, and the rules that it follows. Rows are held in memory, and each change is
// synced to a log on disk before the reply is sent.
import server/members
import server/private_rows { Private }
import server/saved_state
import server/store
import ./capacity
import ./records { Defect, DefectNumber, Remarks, Result, ResultNumber, Step, StepNumber }
import ./roles { Role }

// A form shows the message that follows each `where`.
pub type UserName = Text
  where not it.is_blank() and it.char_count() <= 100, "Enter a name of up to 100 characters."

// `correction` has a key for each correction, so that they're counted without reading every result.
// `total` has a key for each capacity.Total, as the defects' does.
pub data ResultIndexes {
  step: store.Index<StepNumber>,
  correction: store.Index<Int>,
  total: store.Index<Int>,
}

pub ResultIndexes is store.Indexes<ResultNumber, Result> {
  fn add_keys(edit self, _number: ResultNumber, saved: Result) {
    for used in saved.recipe.steps { @step.add(used) }
    for line in 0..saved.corrections.size { @correction.add(line) }
    for (kind, amount) in capacity.amounts_of_result(saved) { @total.add_amount(Int(kind), amount) }
  }
}

pub data DefectIndexes { total: store.Index<Int> }

pub DefectIndexes is store.Indexes<DefectNumber, Defect> {
  fn add_keys(edit self, _number: DefectNumber, saved: Defect) {
    for (kind, amount) in capacity.amounts_of_defect(saved) { @total.add_amount(Int(kind), amount) }
  }
}

// Every member may see all of these rows, apart from the notes.
pub type State {
  // By user id. Show these to others, and not email addresses.
  pub names: store.Table<Text, UserName> = store.Table(),
  pub steps: store.Table<StepNumber, Step> = store.Table(),
  pub results: store.Table<ResultNumber, Result, store.InMemory, ResultIndexes> = store.Table(),
  pub defects: store.Table<DefectNumber, Defect, store.InMemory, DefectIndexes> = store.Table(),
  // By the id of the member who wrote it, and the result.
  pub notes: store.Table<(Text, ResultNumber), Private<Remarks>> = store.Table(),
}

pub State is store.Tables

pub const database = saved_state.Database<State>.new()

// Users sign in with an email address that they've shown is theirs. Their session is in a cookie.
pub const store_options: saved_state.Options = saved_state.Options {
  members: members.Options {
    token_transport: :cookie,
    names: :confirmed_emails,
    // So that an admin who leaves can be removed by another.
    top_role: Role.admin.rank(),
  },
  // Retiring all that's built on a result may rewrite every row of a full register.
  max_change_bytes: 1 << 30,
}

pub State is saved_state.Stored {
  keeps_members = true
  keeps_jobs = true
  staff_role = Role.maintainer.rank()  // The lowest rank for an export that takes `Staff`.

  // This runs after every change, whichever mutation, job or sign-up made it. If a rule is broken,
  // nothing is saved, and for each `proved require`, `stet prove` shows that it never is.
  fn rules(before: State, after: State, edit tx: saved_state.Tx) {
    State { names, steps, results, defects, notes } = after
    is_maintainer = tx.role >= Role.maintainer.rank()

    only_own_name = names.all_changes(before.names, (member_id, _, _) => member_id == tx.user_id)
    tx.guard_rule("only a maintainer can set someone else's name", only_own_name or is_maintainer)

    steps_are_kept =
      steps.all_changes(before.steps, (_, _, step) => is_maintainer and step is not none)
    kept_steps =
      tx.keeps_rule("only a maintainer can list a step, and nobody can delete one", steps_are_kept)
    proved require kept_steps

    defects_are_kept =
      defects.all_changes(before.defects, (_, _, defect) => is_maintainer and defect is not none)
    kept_defects = tx.keeps_rule(
      "only a maintainer can post or change a defect, and nobody can delete one",
      defects_are_kept,
    )
    proved require kept_defects

    faulty_steps_exist = defects.all_new_values(
      before.defects,
      defect => defect.report.fault.step,
      step => steps.has(step),
    )
    kept_faulty_steps = tx.keeps_rule("a defect's step is on the list", faulty_steps_exist)
    proved require kept_faulty_steps

    history_is_fixed = defects.all_changes(before.defects, (_, was, now) => {
      (some(earlier), some(later)) = (was, now) else return true
      keeps_history(earlier, later)
    })

    kept_lines = tx.keeps_rule("a defect's history is never rewritten", history_is_fixed)
    proved require kept_lines

    is_on_record = defects.all_changes(before.defects, (_, was, now) => {
      later = now else return true
      records_the_change(was, later, tx.user_id, tx.now)
    })

    kept_history =
      tx.keeps_rule("a defect's history says who changed its reach, how and when", is_on_record)
    proved require kept_history

    only_own_results = results.all_old_rows(before.results, saved => saved.author_id == tx.user_id)
      and results.all_new_values(before.results, saved => saved.author_id, id => id == tx.user_id)
    kept_authors =
      tx.keeps_rule("only its author can record, change or replace a result", only_own_results)
    proved require kept_authors

    recipes_are_on_record = results.all_changes(before.results, (_, was, now) => {
      later = now else return false
      records_the_correction(was, later, tx.now)
    })

    kept_recipes = tx.keeps_rule(
      "a result is never deleted, and its history keeps whatever its recipe once said",
      recipes_are_on_record,
    )
    proved require kept_recipes

    // No result is deleted, so there are just as many numbers in this range as new results.
    are_numbered = results.all_changes(before.results, (number, was, now) => {
      now?.number == (was?.number else number)
        and (was is not none or before.results.size() < Int(number) <= results.size())
    })

    kept_numbers = tx.keeps_rule("new results get the next numbers, and keep them", are_numbered)
    proved require kept_numbers

    steps_exist = results.all_new_values(
      before.results,
      saved => saved.recipe,
      recipe => recipe.steps.all(step => steps.has(step)),
    )
    kept_listed = tx.keeps_rule("a result's steps are on the list", steps_exist)
    proved require kept_listed

    replacements_are_final = results.all_changes(
      before.results,
      (_, was, now) => match (was?.fate, now?.fate) {
        (some(:replaced(_)), _) => now?.fate == was?.fate
        (_, some(:replaced(by))) =>
          was is not none and results.has(by) and not before.results.has(by)
        else => true
      },
    )
    kept_replacements =
      tx.keeps_rule("a result is replaced by a new one, once and for good", replacements_are_final)
    proved require kept_replacements

    only_own_notes = notes.all_changes(
      before.notes,
      (key, _, note) => key.0 == tx.user_id and (note is none or note?.owner == tx.user_id),
    )
    kept_notes = tx.keeps_rule("only its owner can write or remove a note", only_own_notes)
    proved require kept_notes

    full = capacity.overfilled(before, after)
    tx.guard_rule("the register stays within its limits", full is none, message: full?.refusal)
  }
}

// Whether a result's history is as it was, but for one more line if its recipe has changed.
fn records_the_correction(was: Result?, later: Result, made_at: Moment) -> Bool {
  earlier = was else return later.corrections.is_empty()
  if later.recipe == earlier.recipe { return later.corrections == earlier.corrections }

  count = earlier.corrections.size
  later.corrections.size == count + 1
    and later.corrections[..count] == earlier.corrections
    and later.corrections[count].was == earlier.recipe
    and later.corrections[count].made_at == made_at
}

// A defect's history begins with the posting, and has a line for each amendment.
fn keeps_history(earlier: Defect, later: Defect) -> Bool {
  count = earlier.amendments.size
  later.posted_by == earlier.posted_by
    and later.posted_at == earlier.posted_at
    and count <= later.amendments.size
    and later.amendments[..count] == earlier.amendments
}

// Whether the history has gained just the line that tells of this change, if it needs one.
fn records_the_change(was: Defect?, later: Defect, made_by: Str, made_at: Moment) -> Bool {
  earlier = was
    else return later == Defect { report: later.report, posted_by: made_by, posted_at: made_at }

  is_revised = later.report.fault != earlier.report.fault
  keeps_standing = later.is_withdrawn == earlier.is_withdrawn
  count = earlier.amendments.size
  if keeps_standing and not is_revised { return later.amendments.size == count }
  if later.amendments.size != count + 1 { return false }

  line = later.amendments[count]
  is_true = match line.change {
    :revised(fault) => keeps_standing and fault == earlier.report.fault
    :withdrawn(_) => later.is_withdrawn and not is_revised
    :reinstated => not later.is_withdrawn and not is_revised
  }

  is_true and line.made_by == made_by and line.made_at == made_at
}
