// One rerun in the plan.
import avatar { Avatar }
import icons { Icon }
import locale
import ../../share/few { Few }
import ../../src/advice { VersionAdvice }
import ../../src/planner { Readiness }
import ../../src/rerun_cards { Rerun }
import ../../src/summaries { ResultSummary }
import ./chain { Chains }
import ./defect_parts { DefectLink }
import ./result_parts { KindIcon, ResultLink }

pub view RerunCard(rerun: Rerun) {
  live shown = rerun.summary

  <article class="card rerun" id="rerun-{Int(@shown.number)}">
    <div class="row">
      <h3 class="with-icon"><KindIcon kind={@shown.kind}/><ResultLink shown={@shown}/></h3>
      <ReadinessBadge readiness={rerun.readiness}/>
      <a
        class="button small end"
        class.primary={rerun.readiness is :ready}
        href="/results/{@shown.number}/replace"
        aria-label="Record a replacement for R{@shown.number}"
      >
        "Record a replacement"
      </a>
    </div>
    <Chains chains={rerun.chains.first}/>
    <ul class="advice">
      if rerun.chains.left_out() > 0 {
        <li>
          <Icon name={icons.bug}/>
          "Its page has the chains from {rerun.chains.left_out().with_noun("more defect", "more defects")}."
        </li>
      }
      if rerun.waits_for.count > 0 {
        <li>
          <Icon name={icons.hourglass}/>
          <span>
            "Wait for the rerun of " <Named inputs={rerun.waits_for}/> "."
          </span>
        </li>
      }
      if rerun.dead_ends.count > 0 {
        <li class="obstacle">
          <Icon name={icons.triangle_alert}/>
          <span>
            "No earlier rerun will replace "
            <Named inputs={rerun.dead_ends}/>
            ", so find a clear input to use instead."
          </span>
        </li>
      }
      for stand_in in rerun.stand_ins.first key stand_in.suspect.number {
        <li>
          <Icon name={icons.arrow_right_left}/>
          <span>
            "Use "
            <ResultLink shown={stand_in.clear}/>
            ", which stands in for the suspect "
            <ResultLink shown={stand_in.suspect}/>
            "."
          </span>
        </li>
      }
      if rerun.stand_ins.left_out() > 0 {
        <li>
          <Icon name={icons.arrow_right_left}/>
          "The replacement form names {rerun.stand_ins.left_out().with_noun("more stand-in", "more stand-ins")}."
        </li>
      }
      for input in rerun.replaced_inputs.first key input.used.number {
        newest = input.newest else continue
        <li>
          <Icon name={icons.arrow_right_left}/>
          <span>"Use " <ResultLink shown={newest}/> " in place of R{input.used.number}."</span>
        </li>
      }
      if rerun.replaced_inputs.left_out() > 0 {
        <li>
          <Icon name={icons.arrow_right_left}/>
          "Its page lists the other inputs that have been replaced."
        </li>
      }
      <VersionLine advice={rerun.version}/>
      if not rerun.awaited_by.is_empty() {
        <li>
          <Icon name={icons.users}/>
          <span>"This is holding up {locale.list(rerun.awaited_by)}."</span>
        </li>
      }
    </ul>
  </article>
}

// Someone else's rerun, which one of the member's own is waiting for.
pub view ColleagueCard(rerun: Rerun) {
  live shown = rerun.summary

  <article class="row colleague" id="rerun-{Int(@shown.number)}">
    <Avatar name={@shown.author}/>
    <div>
      <h3><ResultLink shown={@shown}/></h3>
      <small class="muted">"{@shown.author} has to rerun this first."</small>
    </div>
    <span class="end"><ReadinessBadge readiness={rerun.readiness}/></span>
  </article>
}

view ReadinessBadge(readiness: Readiness) {
  match readiness {
    :ready => <span class="badge primary">"Ready"</span>
    :waiting => <span class="badge">"Waiting"</span>
    :blocked => <span class="badge warning">"Blocked"</span>
  }
}

view VersionLine(advice: VersionAdvice) {
  <li class.obstacle={advice.safe is none}>
    <Icon name={if advice.safe is none { icons.triangle_alert } else { icons.tag }}/>
    <span>
      if advice.safe is some(version) {
        "Use version {version} or later"
        for i, defect in advice.ahead {
          if i == 0 { ", but beware of " } else { " and " }
          <DefectLink shown={defect}/> " ({defect.versions.describe()})"
        }
      } else {
        "Wait for a fix to "
        for i, defect in advice.ahead {
          if i > 0 { " and " }
          <DefectLink shown={defect}/>
        }
      }
      "."
    </span>
  </li>
}

view Named(inputs: Few<ResultSummary>) {
  for i, input in inputs.first {
    if i > 0 {
      if i == inputs.count - 1 { " and " } else { ", " }
    }
    <ResultLink shown={input}/>
  }
  if inputs.left_out() > 0 { " and {inputs.left_out()} more" }
}
