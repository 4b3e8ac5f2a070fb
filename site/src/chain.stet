// Draws the path from a defect to a result that it has made suspect.
import icons { Icon }
import ../../src/chains { Chain }
import ../../src/summaries { ResultSummary }
import ./defect_parts { DefectLink }
import ./result_parts { ResultLink }

pub view Chains(chains: List<Chain>) {
  <div class="chains">
    for chain in chains key chain.defect.number {
      <ol class="chain" aria-label="Chain from D{chain.defect.number}">
        <li>
          <div class="origin">
            <DefectLink shown={chain.defect}/>
            <small>"{chain.defect.step}, {chain.defect.versions.describe()}"</small>
          </div>
        </li>
        <ChainLink shown={chain.source}/>
        if chain.skipped > 0 {
          <li class="muted skipped">
            <Icon name={icons.arrow_right}/>"{chain.skipped.with_commas()} more"
          </li>
        }
        for derived in chain.derived { <ChainLink shown={derived}/> }
      </ol>
    }
  </div>
}

view ChainLink(shown: ResultSummary) {
  <li>
    <Icon name={icons.arrow_right}/>
    <div class.gone={shown.status is :replaced | :retired}>
      <ResultLink shown={shown}/>
      <small>
        "{if shown.is_mine { "You" } else { shown.author }} · {shown.version}"
        if shown.status is :replaced | :retired { " · {shown.status.name}" }
      </small>
    </div>
  </li>
}
