// A result's corrections, in words.
import ./records { Recipe, Result }
import ./register { Register }

// `changes` has a sentence for each of the version, the steps and the inputs that changed.
pub data ShownCorrection { changes: List<Text>, reason: Text, made_at: Moment }

// The oldest comes first. What one correction led to is what the next began from.
pub fn history_of(register: Register, saved: Result) -> List<ShownCorrection> {
  List.filled_by(saved.corrections.size, i => {
    line = saved.corrections[i]
    became = saved.corrections.get(i + 1)?.was else saved.recipe
    ShownCorrection {
      changes: describe(register, line.was, became),
      reason: line.reason,
      made_at: line.made_at,
    }
  })
}

fn describe(register: Register, was: Recipe, now: Recipe) -> List<Text> {
  var changes = List<Text>()
  if now.version != was.version { changes.push("Version: {now.version} (was {was.version})") }
  if difference(step_names(register, was), step_names(register, now)) is some(steps) {
    changes.push("Steps: {steps}")
  }

  if difference(input_tags(was), input_tags(now)) is some(inputs) {
    changes.push("Inputs: {inputs}")
  }

  changes
}

fn step_names(register: Register, recipe: Recipe) -> Set<Text> {
  Set.of(recipe.steps.sorted().map(step => register.step_name(step)))
}

fn input_tags(recipe: Recipe) -> Set<Text> {
  Set.of(recipe.inputs.sorted().map(input => "R{input}"))
}

// Returns none if they have the same names.
fn difference(was: Set<Text>, now: Set<Text>) -> Text? {
  added = now.keys().filter(name => not was.has(name))
  removed = was.keys().filter(name => not now.has(name))
  var parts = List<Text>()
  if not added.is_empty() { parts.push("added {added.join(", ")}") }
  if not removed.is_empty() { parts.push("removed {removed.join(", ")}") }
  if parts.is_empty() { return none }
  "{parts.join("; ")} (was {if was.is_empty() { "none" } else { was.keys().join(", ") }})"
}
