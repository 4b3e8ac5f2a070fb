// An astronomer's plan: her suspect results, and the colleagues' ones that have to be rerun first.
import graph
import server/backend { User }
import ./access
import ./advice { VersionAdvice }
import ./chains { Chain, chains_to }
import ./ordering { Needs, Rounds, rounds_for }
import ./records { ResultNumber }
import ./register { Register }
import ./results { Input }
import ./state { State }
import ./summaries { ResultSummary, status_of, summarize }

// A rerun that's `ready` would come out clear. One that's `waiting` will be ready after earlier
// reruns, and one that's `blocked` needs a fix or another input.
pub type Readiness = ready | waiting | blocked

// `waits_for` has the suspect inputs that an earlier round replaces, and `dead_ends` has the other
// suspect ones. `replaced_inputs` already have a clear replacement. `awaited_by` names the
// colleagues whose reruns wait for this one.
pub data Rerun {
  summary: ResultSummary,
  round: Int,
  readiness: Readiness,
  chains: List<Chain>,
  version: VersionAdvice,
  waits_for: List<ResultSummary>,
  dead_ends: List<ResultSummary>,
  replaced_inputs: List<Input>,
  awaited_by: List<Text>,
}

// How many of her own results that are in use are in each state.
pub data Tally { ready: Int, waiting: Int, blocked: Int, clear: Int }

pub data Plan { tally: Tally, reruns: List<Rerun>, page: Size, page_count: Size }

const page_size = 30
const max_chain_length = 4

export query plan(user: User, db: State, page: Int = 1) -> Plan {
  register = access.register(db, user)
  planner = Planner(register)
  in_order = planner.in_order()
  page_count = max(1, in_order.size.ceil_div(page_size))
  shown = page.clamp(1, page_count)
  on_page = in_order[(shown - 1) * page_size..min(shown * page_size, in_order.size)]
  Plan {
    tally: planner.tally(),
    reruns: on_page.map(number => planner.rerun(number)),
    page: shown,
    page_count,
  }
}

// `needs` and `rounds` cover the whole collaboration's reruns, so a round is the same for everyone.
type Planner { register: read Register, needs: Needs, rounds: Rounds }

fn Planner.new(register: Register) -> Planner {
  var needs = Needs()
  for number in register.numbers_where(saved => status_of(register, saved.number) is :suspect) {
    needs[number] =
      register.inputs_for_rerun(number).filter(input => status_of(register, input) is :suspect)
  }

  rounds = rounds_for(needs)
  Planner { register, needs, rounds }
}

fn Planner.round(self, number: ResultNumber) -> Int {
  @rounds.get(number) else panic("each rerun has a round")
}

fn Planner.waits_for(self, number: ResultNumber) -> List<ResultNumber> {
  inputs = @needs.get(number) else panic("that isn't a rerun")
  inputs.filter(input => @round(input) < @round(number))
}

fn Planner.dead_ends(self, number: ResultNumber) -> List<ResultNumber> {
  awaited = Set.of(@waits_for(number))
  @register.inputs_for_rerun(number)
    .filter(input => @register.is_suspect(input) and not awaited.has(input))
}

fn Planner.readiness(self, number: ResultNumber) -> Readiness {
  advice = VersionAdvice(@register, @register.at(number).recipe)
  if advice.safe is none or not @dead_ends(number).is_empty() { return :blocked }
  if @waits_for(number).is_empty() { :ready } else { :waiting }
}

fn Planner.own_reruns(self) -> List<ResultNumber> {
  @needs.keys().filter(number => @register.is_mine(number))
}

// Within a round, her own come first, beginning with those that she can do now.
fn Planner.in_order(self) -> List<ResultNumber> {
  needed = graph.reachable(@own_reruns(), number => @waits_for(number)).keys()
  ranked = needed.map(
    number => (@round(number), not @register.is_mine(number), Int(@readiness(number)), number)
  )
  ranked.sorted().map(rank => rank.3)
}

fn Planner.tally(self) -> Tally {
  states = @own_reruns().map(number => @readiness(number))
  Tally {
    ready: states.count(it => it is :ready),
    waiting: states.count(it => it is :waiting),
    blocked: states.count(it => it is :blocked),
    clear: @register.ledger.count(
      saved => @register.is_mine(saved.number) and status_of(@register, saved.number) is :clear
    ),
  }
}

fn Planner.awaited_by(self, number: ResultNumber) -> List<Text> {
  var author_ids = Set<Text>()
  for other, inputs in @needs {
    if inputs.has(number) and @round(number) < @round(other) {
      author_ids.add(@register.at(other).author_id)
    }
  }

  author_ids.keys().filter(id => id != @register.viewer_id).map(id => @register.name_of(id))
}

fn Planner.replaced_inputs(self, number: ResultNumber) -> List<Input> {
  inputs = @register.at(number).recipe.inputs.map(input => Input(@register, number, input))
  inputs.filter(input => input.newest?.is_suspect == false)
}

fn Planner.rerun(self, number: ResultNumber) -> Rerun {
  Rerun {
    summary: ResultSummary(@register, number),
    round: @round(number),
    readiness: @readiness(number),
    chains: chains_to(@register, number, max_chain_length),
    version: VersionAdvice(@register, @register.at(number).recipe),
    waits_for: summarize(@register, @waits_for(number)),
    dead_ends: summarize(@register, @dead_ends(number)),
    replaced_inputs: @replaced_inputs(number),
    awaited_by: @awaited_by(number),
  }
}
