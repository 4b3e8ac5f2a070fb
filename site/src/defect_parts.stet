// The pieces that show a defect on any screen.
import ../../src/summaries { DefectSummary }

pub view DefectLink(shown: DefectSummary, ...a) {
  <a href="/defects/{shown.number}" ...>
    <span class="tag">"D{shown.number}"</span>" {shown.title}"
  </a>
}

pub view FixBadge(shown: DefectSummary) {
  if shown.is_withdrawn {
    <span class="badge">"Withdrawn"</span>
  } else if shown.versions.fixed_in is some(fix) {
    <span class="badge success">"Fixed in {fix}"</span>
  } else {
    <span class="badge warning">"No fix yet"</span>
  }
}
