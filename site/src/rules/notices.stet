// The breaks that the dispatcher is told about before they start.
import ./county { Place }
import ./coverage
import ./crew { Crew }
import ./network { Network }

// A break gets a notice if it would start within this many seconds, and costs this many residents.
const lead = 5 * 60
const big_cost = 8000

// `places` are those that only this crew covers now, and `cost` is their residents.
pub data Notice { key crew: Int, due_at: Int, starts_at: Int, cost: Int, places: List<Place> }

pub fn notices(network: Network, crews: [Crew], now: Int) -> List<Notice> {
  crews.filter_map(crew => notice_for(network, crews, crew, now))
}

fn notice_for(network: Network, crews: [Crew], crew: Crew, now: Int) -> Notice? {
  rest = try crew.next_break()
  starts_at = try crew.break_start(network, rest, now)
  if rest.is_held or starts_at - now > lead { return none }
  cost = coverage.cost_of_break(network, crews, crew)
  if cost < big_cost { return none }
  Notice {
    crew: crew.number,
    due_at: rest.opens,
    starts_at,
    cost,
    places: coverage.left_by(network, crews, crew),
  }
}
