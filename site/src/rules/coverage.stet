// Who is within a timely response, and who isn't.
import ./county { Neighborhood, Place }
import ./crew { Crew }
import ./network { Network, Position }

// A response is timely if the drive takes no more than eight minutes.
pub const timely_seconds = 480

// This is the rule, said as plainly as it can be. A resident is covered if some crew that's on
// standby could drive there in eight minutes.
pub spec fn has_help(network: Network, crews: [Crew], place: Place) -> Bool {
  any crew in crews {
    crew.duty is :standby and network.seconds(crew.position, place) <= 8 * 60
  }
}

pub fn is_covered(network: Network, crews: [Crew], place: Place) -> Bool {
  claim result == has_help(network, crews, place)

  crews.any(crew => crew.is_free() and network.seconds(crew.position, place) <= timely_seconds)
}

// Returns the number of residents who are covered. The sum goes over places and not over crews, so
// nobody is counted twice.
pub fn covered(network: Network, crews: [Crew]) -> Int {
  claim result
    == Place.all.sum(place => if has_help(network, crews, place) { place.residents } else { 0 })
  claim 0 <= result <= Place.all.sum(place => place.residents)
  claim if every crew in crews { crew.duty is not :standby } { result == 0 }

  Place.all.sum(place => if is_covered(network, crews, place) { place.residents } else { 0 })
}

// A crew that's busy adds nobody to the count, and nor does one that's parked beside a free crew.
pub proof fn adds_nobody(network: Network, crews: [Crew], extra: Crew, place: Place) {
  require extra.duty is not :standby
    or any crew in crews { crew.duty is :standby and crew.position == extra.position }
  claim has_help(network, crews + [extra], place) == has_help(network, crews, place)
}

pub proof fn same_help_same_count(network: Network, a: [Crew], b: [Crew]) {
  require every place in Place.all { has_help(network, a, place) == has_help(network, b, place) }
  claim covered(network, a) == covered(network, b)
}

// Returns the free crew that could get to a place soonest, and how many seconds that would take.
pub fn nearest_help(network: Network, crews: [Crew], place: Place) -> (Crew, Int)? {
  claim (result is some((_, seconds)) and seconds <= 8 * 60) == has_help(network, crews, place)
  claim every other in crews {
    other.duty is not :standby
      or (result is some((_, seconds)) and seconds <= network.seconds(other.position, place))
  }

  claim if result is some((crew, seconds)) {
    crews.has(crew) and crew.duty is :standby and seconds == network.seconds(crew.position, place)
  }

  nearest =
    try crews.filter(crew => crew.is_free()).min_by(crew => network.seconds(crew.position, place))
  (nearest, network.seconds(nearest.position, place))
}

// Returns the places that are beyond a timely response.
pub fn gaps(network: Network, crews: [Crew]) -> List<Place> {
  claim every place in Place.all { result.has(place) == not has_help(network, crews, place) }

  Place.all.filter(place => not is_covered(network, crews, place))
}

// Returns the places that only this crew covers, which its break would leave exposed.
pub fn left_by(network: Network, crews: [Crew], crew: Crew) -> List<Place> {
  claim every place in Place.all {
    result.has(place)
      == (has_help(network, crews, place) and every other in crews {
        other.number == crew.number or not has_help(network, [other], place)
      })
  }

  others = crews.filter(other => other.number != crew.number)
  Place.all.filter(
    place => is_covered(network, crews, place) and not is_covered(network, others, place)
  )
}

// This is the cost of a crew's break, in residents.
pub fn cost_of_break(network: Network, crews: [Crew], crew: Crew) -> Int {
  left_by(network, crews, crew).sum(place => place.residents)
}

// This is what happens to coverage when one crew stops being free, and nothing else changes.
pub proof fn falls_by_cost(network: Network, before: [Crew], after: [Crew], i: Int) {
  require 0 <= i < before.size and after.size == before.size and crew.are_numbered(before)
  require after[i].duty is not :standby and every j, other in after { j == i or other == before[j] }
  claim covered(network, after)
    == covered(network, before) - cost_of_break(network, before, before[i])

  others = before.filter(other => other.number != before[i].number)
  prove every place in Place.all {
    has_help(network, after, place) == has_help(network, others, place)
  }

  same_help_same_count(network, after, others)
  splits_count(network, before, others, Place.all)
  prove left_by(network, before, before[i]) == Place.all.filter(
    place => is_covered(network, before, place) and not is_covered(network, others, place)
  )
  prove covered(network, before)
    == covered(network, others)
      + Place.all
        .filter(
          place => is_covered(network, before, place) and not is_covered(network, others, place)
        )
        .sum(place => place.residents)
}

// Those whom some crews cover are those whom fewer crews do, and the rest.
proof fn splits_count(network: Network, crews: [Crew], fewer: [Crew], places: [Place]) {
  require every crew in fewer { crews.has(crew) }
  claim places.sum(place => if has_help(network, crews, place) { place.residents } else { 0 })
    == places.sum(place => if has_help(network, fewer, place) { place.residents } else { 0 })
      + places
        .filter(
          place => is_covered(network, crews, place) and not is_covered(network, fewer, place)
        )
        .sum(place => place.residents)

  if places.size > 0 { splits_count(network, crews, fewer, places[1..]) }
}

pub data Exposure { key neighborhood: Neighborhood, residents: Int }

pub fn exposed_in(neighborhood: Neighborhood, gaps: [Place]) -> Int {
  gaps.sum(place => if place.neighborhood == neighborhood { place.residents } else { 0 })
}

// Returns each neighborhood that has residents in these gaps, worst first.
pub fn exposures(gaps: [Place]) -> List<Exposure> {
  Neighborhood.all
    .map(neighborhood => Exposure { neighborhood, residents: exposed_in(neighborhood, gaps) })
    .filter(exposure => exposure.residents > 0)
    .sorted_by(exposure => -exposure.residents)
}
