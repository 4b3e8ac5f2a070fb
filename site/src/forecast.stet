// Tells her whether what a form would save is suspect, before she saves it.
import ../../src/records { Recipe }
import ../../src/results { Forecast }
import ./defect_parts { DefectLink }
import ./result_parts { ResultLink }

pub data Answer { asked: Recipe, forecast: Forecast }

pub fn Answer.is_suspect(self) -> Bool {
  not @forecast.defects.is_empty() or not @forecast.suspect_inputs.is_empty()
}

// The server's `latest` answer, which `is_stale` until it has caught up with the form.
pub helper look_ahead(recipe: Recipe, reach_changes: Int) {
  pub var latest: Answer? = none
  pub var is_stale = false

  // This isn't a live query, since a form that has a list can't be sent while one is loading.
  task ask {
    restart on recipe, reach_changes

    asked = recipe
    @is_stale = true
    loop {
      forecast = await Server.results.forecast(asked) catch _ {
        await sleep(5s)
        continue
      }

      (@latest, @is_stale) = (Answer { asked, forecast }, false)

      // Someone may yet record the result that has that number.
      if not forecast.has_unknown_input { return }
      await sleep(5s)
    }
  }
}

// For a new result or a replacement. There's no all-clear while an input names no result.
pub view EntryForecast(recipe: Recipe, has_strays: Bool, reach_changes: Int) {
  live ahead = look_ahead(recipe, reach_changes)

  answer = @ahead.latest else return

  if answer.is_suspect() {
    <Warning forecast={answer.forecast} is_stale={@ahead.is_stale}>
      "You can record this, but it will be suspect."
    </Warning>
  } else {
    is_withheld = @ahead.is_stale or answer.forecast.has_unknown_input or has_strays
    <p class="alert success forecast" class.stale={is_withheld} role="status">
      "No known defect reaches this result."
    </p>
  }
}

// The children are its headline.
pub view Warning(forecast: Forecast, is_stale: Bool, children: view()) {
  <div class="alert warning forecast" class.stale={is_stale} role="status">
    <div>
      <strong>children()</strong>
      for defect in forecast.defects {
        <p>"{defect.step} has a defect in this version: " <DefectLink shown={defect}/></p>
      }
      for input in forecast.suspect_inputs {
        <p>"This input is suspect: " <ResultLink shown={input}/></p>
      }
    </div>
  </div>
}
