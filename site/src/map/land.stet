// The shapes on the map that never change. They're all worked out when the page is built.
import random
import ../rules/county { Bank, Neighborhood, Place }
import ../rules/network { Position }
import ../rules/roads { Road }
import ./geometry { Curve, Point, points, polygon_path, smooth_path }

pub const width = 1000
pub const height = 690
pub const residents_per_dot = 100

pub const outline: Text = smooth_path(roughened(roughened(shore)))

const shore: List<Point> = points([
  (555, 8), (440, 16), (340, 44), (230, 14), (130, 36), (48, 80), (42, 170), (14, 260), (56, 340),
  (22, 430), (66, 520), (66, 606), (128, 660), (230, 640), (320, 676), (415, 660), (458, 612),
  (477, 548), (505, 610), (560, 648), (640, 654), (720, 618), (800, 612), (870, 662), (946, 656),
  (968, 580), (946, 500), (986, 410), (964, 320), (982, 220), (968, 104), (904, 44), (800, 22),
  (690, 42), (620, 8), (555, 8),
])

// Puts a cove or a headland between each corner and the next.
fn roughened(corners: [Point]) -> List<Point> {
  var rough: List<Point> = [corners[0]]
  for i in 1..corners.size {
    rough.push(corners[i - 1].toward(corners[i], 0.5).beside(corners[i], F64(i * i).sin() * 0.3))
    rough.push(corners[i])
  }

  rough
}

const river_course: List<Point> = points([
  (555, 0), (555, 95), (545, 150), (494, 190), (486, 245), (500, 305), (528, 378), (505, 440),
  (476, 490), (476, 545), (480, 690),
])

pub const river: Text = smooth_path(river_course[1..])

pub const reservoir: Text = smooth_path(points([
  (536, 92), (522, 68), (496, 44), (535, 42), (562, 26), (608, 46), (584, 68), (574, 92),
]))

// Returns a shape that holds all the land on one side of the river.
pub fn bank_path(bank: Bank) -> Text {
  edge = if bank == :west { 0 } else { width }
  smooth_path(river_course) + "H{edge}V0Z"
}

pub fn point_of(place: Place) -> Point { Point { x: place.x, y: place.y } }

// A road bends by an amount that only looks random. A bridge is straight.
pub fn curve_of(road: Road) -> Curve {
  bend = if road.bridge is none { (road.from.x * 7.0 + road.to.y * 3.0).sin() * 0.3 } else { 0.0 }
  Curve(point_of(road.from), point_of(road.to), bend)
}

pub fn roads_path(chosen: [Road]) -> Text { chosen.map(road => curve_of(road).path()).join("") }

// Returns what's left of the road that an ambulance is on, from where it is to the place ahead.
pub fn road_ahead(position: Position) -> Curve {
  end = point_of(position.ahead)
  road = roads.all.first_where(road => road.joins(position.behind, position.ahead))
    else return Curve(end, end, 0.0)
  curve = if road.to == position.ahead { curve_of(road) } else { curve_of(road).reversed() }
  curve.piece(F64(position.driven) / F64(road.seconds), 1.0)
}

// Each of these has a path for each place, in the order of `Place.all`.
const districts: List<Text> = Place.all.map(district_of)
const homes: List<Text> = Place.all.map(homes_of)

pub fn district(place: Place) -> Text { districts[Int(place)] }

pub fn homes_path(place: Place) -> Text { homes[Int(place)] }

// A place's district is the land that's nearer to it than to any other place on its bank.
fn district_of(place: Place) -> Text {
  var corners = points([(0, 0), (width, 0), (width, height), (0, height)])
  for rival in Place.all {
    if rival == place or rival.neighborhood.bank != place.neighborhood.bank { continue }
    corners = geometry.nearer_part(corners, point_of(place), point_of(rival))
  }

  polygon_path(corners)
}

// The dots are scattered beside the place's own roads, leaving out any that cross the river.
fn homes_of(place: Place) -> Text {
  streets = roads.all
    .filter(road => road.from.neighborhood.bank == road.to.neighborhood.bank)
    .filter(road => road.from == place or road.to == place)
    .map(road => if road.from == place { curve_of(road) } else { curve_of(road).reversed() })

  var rng = random.new(Int(place)), path = ""
  for i in 0..place.residents / residents_per_dot {
    street = streets[i % streets.size]
    spot = street.at(0.1 + rng.float() * 0.3)
    setback = (7.0 + rng.float() * 11.0) * if rng.chance(0.5) { 1.0 } else { -1.0 }
    path.add("M{spot.beside(street.end, setback / spot.distance_to(street.end)).pair()}h.1")
  }

  path
}

// Each name is written in a space between the roads.
pub table label_at(neighborhood: Neighborhood) -> (Int, Int) {
  :crow_fell     => (128, 72)
  :larchwood     => (372, 50)
  :millbrook     => (385, 212)
  :oxley         => (100, 305)
  :old_town      => (385, 296)
  :westgate      => (210, 345)
  :barley_flats  => (165, 455)
  :ropewalk      => (372, 510)
  :saltmarsh     => (250, 632)
  :highwater     => (690, 78)
  :juniper_hills => (888, 76)
  :college_park  => (655, 208)
  :foundry       => (603, 364)
  :eastfield     => (775, 338)
  :thistledown   => (880, 318)
  :dockside      => (578, 510)
  :orchard_vale  => (765, 525)
  :gull_point    => (850, 615)
}
