// The first screen: which of the member's results are suspect, in the order to rerun them.
import icons { Icon }
import extra/data_table/pagination { Pagination }
import ../../src/rerun_cards { Rerun }
import ../../src/rerun_sheet
import ../../src/reruns { Tally }
import ./layout { Shell }
import ./rerun_card { ColleagueCard, RerunCard }

view RerunsScreen(edit page: Int = 1) at "/" in Shell {
  live plan = await Server.reruns.plan(@page)
  live rounds = Set.of(@plan.reruns.map(rerun => rerun.round)).keys()

  <title>"My reruns"</title>
  <header>
    <hgroup>
      <h1>"My reruns"</h1>
      <p>
        "Your suspect results, with their inputs first. Those in one round can be run side by side."
      </p>
    </hgroup>
    <a class="button" href="/import"><Icon name={icons.file_up}/>"Import a sheet"</a>
    <a class="button" href="/record"><Icon name={icons.plus}/>"Record a result"</a>
  </header>
  if @plan.reruns.is_empty() {
    <NothingToRerun clear_count={@plan.tally.clear}/>
  } else {
    <Figures tally={@plan.tally}/>
    <SheetOffer tally={@plan.tally} in_sheet={@plan.in_sheet}/>
  }
  <div class="rounds">
    for round in @rounds {
      <Round number={round} reruns={@plan.reruns.filter(rerun => rerun.round == round)}/>
    }
  </div>
  if @plan.page_count > 1 {
    <Pagination page={@plan.page} page_count={@plan.page_count} on.change={@page = value}/>
  }
}

view Figures(tally: Tally) {
  <dl class="stats">
    <div><dt>"Ready to rerun"</dt><dd>{tally.ready.with_commas()}</dd></div>
    <div><dt>"Waiting for inputs"</dt><dd>{tally.waiting.with_commas()}</dd></div>
    <div><dt>"Blocked"</dt><dd>{tally.blocked.with_commas()}</dd></div>
    <div><dt>"Clear"</dt><dd>{tally.clear.with_commas()}</dd></div>
  </dl>
}

view SheetOffer(tally: Tally, in_sheet: Int) {
  live left_out = tally.ready + tally.waiting + tally.blocked - in_sheet

  <div class="row sheet-offer">
    <button
      disabled={in_sheet == 0}
      on.click={
        sheet = await Server.rerun_sheet.download()
        Files.download(Files.from_bytes("reruns.csv", "text/csv", sheet))
      }
    >
      <Icon name={icons.download}/>"Download as a sheet"
    </button>
    <p class="muted">
      if in_sheet == 0 {
        "You have no rerun to download."
      } else {
        "It has {in_sheet.with_noun("rerun", "reruns")} that you can do by yourself. Fill in the versions that you ran, and import it."
      }
      if @left_out > 0 {
        " {@left_out.with_noun("of yours is", "of yours are")} left out."
      }
    </p>
  </div>
}

view Round(number: Int, reruns: List<Rerun>) {
  <div class="round" id="round-{number}">
    <h2>"Round {number}"</h2>
    for rerun in reruns key rerun.summary.number {
      if rerun.summary.is_mine {
        <RerunCard rerun={rerun}/>
      } else {
        <ColleagueCard rerun={rerun}/>
      }
    }
  </div>
}

view NothingToRerun(clear_count: Int) {
  <div class="dark night-sky all-clear">
    <Icon name={icons.moon_star}/>
    if clear_count == 0 {
      <h2>"Nothing to watch yet"</h2>
      <p>
        "Record each result as you produce it. If a defect ever reaches one, it will show up here."
      </p>
    } else {
      <h2>"Clear skies"</h2>
      <p>
        "No known defect reaches your "
        <a href="/results?filter=author:me,status:clear">
          {clear_count.with_noun("result", "results")} " in use"
        </a>
        "."
      </p>
    }
  </div>
}
