// Shades each stretch of road by how soon the nearest free crew could get there.
import ../rules/county { Place }
import ../rules/coverage { timely_seconds }
import ../rules/crew { Crew }
import ../rules/network { Network, Position }
import ../rules/roads { Road, step_seconds }
import ./land

pub table Band | title: Str {
  quick        | "0–4"
  timely       | "4–8"
  late         | "8–12"
  far          | "12+"
}

const out_of_reach = 1_000_000

fn band_of(seconds: Int) -> Band {
  if seconds <= timely_seconds / 2 { return :quick }
  if seconds <= timely_seconds { return :timely }
  if seconds <= timely_seconds * 3 / 2 { :late } else { :far }
}

// `from` and `to` are in seconds along the road.
data Stretch { band: Band, from: Int, to: Int }

// Returns a path for each band, in the order of `Band.all`. A closed bridge is in none of them.
pub fn paths(network: Network, crews: [Crew]) -> List<Text> {
  free = crews.filter(crew => crew.is_free()).map(crew => crew.position)
  times =
    Place.all.map(place => free.map(from => network.seconds(from, place)).min() else out_of_reach)

  var drawn: List<Text> = Band.all.map(_ => "")
  for road in roads.all {
    if not road.is_open(network.closed) { continue }
    (curve, length) = (land.curve_of(road), F64(road.seconds))
    for stretch in stretches(road, times, free) {
      piece = curve.piece(F64(stretch.from) / length, F64(stretch.to) / length)
      drawn[Int(stretch.band)].add(piece.path())
    }
  }

  drawn
}

// Help comes onto a road at either end, or from a crew that's already on it. Each source here is
// how far along the road that is, and how long the help takes to get there.
fn sources(road: Road, times: [Int], free: [Position]) -> List<(Int, Int)> {
  var found: List<(Int, Int)> = [(0, times[Int(road.from)]), (road.seconds, times[Int(road.to)])]
  for position in free {
    if not road.joins(position.behind, position.ahead) { continue }
    found.push((if position.behind == road.from { position.driven } else { position.remaining }, 0))
  }

  found
}

fn stretches(road: Road, times: [Int], free: [Position]) -> List<Stretch> {
  help = sources(road, times, free)
  var found = List<Stretch>()
  for from in 0..road.seconds by step_seconds {
    var soonest = out_of_reach
    for (along, delay) in help {
      soonest = min(soonest, delay + (from + step_seconds / 2 - along).abs())
    }

    band = band_of(soonest)
    if found.last()?.band != band { found.push(Stretch { band, from, to: from }) }
    found[found.size - 1].to += step_seconds
  }

  found
}
