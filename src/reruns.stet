// An astronomer's plan: her suspect results, and the colleagues' ones that have to be rerun first.
import server/backend { User }
import ./access
import ./planner { Planner }
import ./records { ResultNumber }
import ./register { Register }
import ./rerun_cards { Rerun }
import ./rerun_sheet { RerunSheet }
import ./state { State }
import ./summaries { status_of }

// How many of her own results that are in use are in each state.
pub data Tally { ready: Int, waiting: Int, blocked: Int, clear: Int }

// `in_sheet` counts the reruns that she could download.
pub data Plan { tally: Tally, in_sheet: Int, reruns: List<Rerun>, page: Size, page_count: Size }

const page_size = 30

spec fn Plan.is_page_of(self, order: [ResultNumber], asked_for: Int) -> Bool {
  first = (@page - 1) * page_size
  order.size <= @page_count * page_size
    and @page == max(1, min(asked_for, @page_count))
    and @reruns.size == min(page_size, order.size - first)
    and every i, rerun in @reruns { rerun.summary.number == order[first + i] }
}

export query plan(user: User, db: State, page: Int = 1) -> Plan {
  // The pages are the whole of her order, cut into pieces.
  claim if Planner(Register(db, user.id)).in_order() returns order {
    succeeds and result.is_page_of(order, page)
  }

  register = access.register(db, user)
  planner = Planner(register)
  in_order = planner.in_order()
  page_count = max(1, in_order.size.ceil_div(page_size))
  shown = page.clamp(1, page_count)
  on_page = in_order[(shown - 1) * page_size..min(shown * page_size, in_order.size)]
  Plan {
    tally: Tally(planner),
    in_sheet: RerunSheet(planner, in_order).row_count,
    reruns: on_page.map(number => Rerun(planner, number)),
    page: shown,
    page_count,
  }
}

fn Tally.new(planner: Planner) -> Tally {
  states = planner.own_reruns().map(number => planner.readiness(number))
  Tally {
    ready: states.count(it => it is :ready),
    waiting: states.count(it => it is :waiting),
    blocked: states.count(it => it is :blocked),
    clear: planner.register.ledger.count(
      saved => planner.register.is_mine(saved.number)
        and status_of(planner.register, saved.number) is :clear
    ),
  }
}
