// One result: how it was made, and what has been built on it.
import locale
import ../../src/history { ShownCorrection }
import ../../src/lineage
import ../../src/notes
import ../../src/records { ResultNumber }
import ../../src/results { ResultPage }
import ./chain { Chains }
import ./layout { Shell }
import ./lineage_drawing { LineageDrawing }
import ./private_note { PrivateNote }
import ./result_actions { AuthorActions }
import ./result_parts { ResultLink, ResultRow, StatusBadges }

view ResultScreen(number: ResultNumber) at "/results/{number}" in Shell {
  live page = await Server.results.page(number)
  live family = await Server.lineage.around(number)
  live note = await Server.notes.mine(number)
  live shown = @page.summary

  <title>"R{number} {@shown.title}"</title>
  <header>
    <hgroup>
      <h1><span class="tag">"R{number}"</span>" {@shown.title}"</h1>
      <p class="byline">
        <StatusBadges shown={@shown}/>
        "{@shown.kind.label} by {@shown.author}, recorded {locale.moment_date(@shown.recorded_at)}"
      </p>
    </hgroup>
    <div class="row">
      <a class="button" href="/record?input={number}">"Build on this"</a>
      if @shown.is_mine { <AuthorActions shown={@shown} details={@page.details}/> }
    </div>
  </header>
  if @page.replaced_by is some(replacement) {
    <div class="alert"><p>"This was replaced by " <ResultLink shown={replacement}/> "."</p></div>
  }
  if not @page.details.description.is_blank() { <p class="prose">{@page.details.description}</p> }
  if not @page.chains.is_empty() {
    <section>
      <h2>"Why it's suspect"</h2>
      <Chains chains={@page.chains}/>
    </section>
  }
  if @family.relatives.size > 1 {
    <section>
      <h2>"Lineage"</h2>
      <LineageDrawing lineage={@family} focus={number}/>
    </section>
  }
  <div class="columns">
    <Facts page={@page}/>
    <Inputs page={@page}/>
    <Uses page={@page}/>
  </div>
  if not @page.corrections.is_empty() { <Corrections history={@page.corrections}/> }
  <PrivateNote number={number} saved={@note}/>
}

view Facts(page: ResultPage) {
  <section>
    <h2>"How it was made"</h2>
    <dl class="facts">
      <dt>"Software"</dt>
      <dd class="version">"{page.summary.version}"</dd>
      <dt>"Steps"</dt>
      <dd>{page.steps.join(", ")}</dd>
      if not page.details.location.is_blank() {
        <dt>"Kept at"</dt>
        <dd><code>{page.details.location}</code></dd>
      }
      if page.replaces is some(earlier) {
        <dt>"Replaces"</dt>
        <dd><ResultLink shown={earlier}/></dd>
      }
    </dl>
  </section>
}

view Inputs(page: ResultPage) {
  <section id="inputs">
    <h2>"Inputs"</h2>
    if page.inputs.is_empty() { <p class="muted">"No earlier result fed this one."</p> }
    <ul class="list">
      for input in page.inputs key input.used.number {
        <ResultRow shown={input.used}>
          if input.newest is some(newest) { <small>"Now " <ResultLink shown={newest}/></small> }
        </ResultRow>
      }
    </ul>
  </section>
}

view Uses(page: ResultPage) {
  <section id="uses">
    <h2>"Used by"</h2>
    if page.used_by.count == 0 { <p class="muted">"Nothing has been built on this."</p> }
    <ul class="list">
      for user in page.used_by.first { <ResultRow shown={user}/> }
    </ul>
    if page.used_by.left_out() > 0 {
      <p class="muted">"And {page.used_by.left_out().with_commas()} more."</p>
    }
  </section>
}

view Corrections(history: List<ShownCorrection>) {
  <section id="corrections">
    <h2>"Corrections"</h2>
    <ul class="list">
      for i, correction in history key i {
        <li>
          <div>
            for change in correction.changes { <div class="change">{change}</div> }
            <div class="reason muted">"Reason: {correction.reason}"</div>
            <small>{locale.date_time(correction.made_at)}</small>
          </div>
        </li>
      }
    </ul>
  </section>
}
