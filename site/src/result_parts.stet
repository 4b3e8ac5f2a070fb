// The pieces that show a result on any screen.
import icons { Icon }
import ../../share/kinds { Kind }
import ../../src/summaries { ResultSummary }

pub view KindIcon(kind: Kind) {
  <Icon
    name={match kind {
      :catalog => icons.sparkles
      :image => icons.image
      :calibration => icons.crosshair
      :spectrum => icons.audio_lines
      :light_curve => icons.activity
      :model => icons.orbit
      :figure => icons.chart_scatter
      :other => icons.file
    }}
  />
}

pub view ResultLink(shown: ResultSummary, ...a) {
  <a href="/results/{shown.number}" ...>
    <span class="tag">"R{shown.number}"</span>" {shown.title}"
  </a>
}

pub view StatusBadges(shown: ResultSummary) {
  <span class="badges">
    if shown.is_suspect {
      <span class="badge" class.danger={shown.status is :suspect}>"Suspect"</span>
    }
    match shown.status {
      :suspect => {}
      :clear => <span class="badge success">"Clear"</span>
      :replaced => <span class="badge">"Replaced"</span>
      :retired => <span class="badge">"Retired"</span>
    }
  </span>
}

// An item of a `list`. The children go under its byline.
pub view ResultRow(shown: ResultSummary, children: view()) {
  <li>
    <div>
      <ResultLink shown={shown}/>
      <small>"{shown.author} · {shown.version}"</small>
      children()
    </div>
    <StatusBadges shown={shown}/>
  </li>
}
