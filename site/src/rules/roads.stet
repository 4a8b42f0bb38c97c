// The county's roads, and how long each takes to drive.
import ./county { Place }

// The simulation moves in steps of this many seconds. Each road takes a whole number of them, so a
// crew arrives exactly when it was expected to.
pub const step_seconds = 10

pub type Drive = Int where 0 <= it <= 86_400

// A road's speed is in the map's units a minute.
pub table Grade | speed: F64 {
  highway       | 33.0
  street        | 21.0
  lane          | 25.0
}

// The road over the dam isn't one of these. It never closes, so every place can always be reached.
pub table Bridge | title: Str      | west: Place | east: Place {
  mill           | "Mill Bridge"   | :mill_lane  | :boathouse
  market         | "Market Bridge" | :market     | :union_street
  harbor         | "Harbor Bridge" | :west_quay  | :east_quay
}

// A road joins two neighboring places, and can be driven either way.
pub data Road { from: Place, to: Place, grade: Grade, seconds: Drive, bridge: Bridge? }

pub const all: List<Road> = through(:highway, [:dairy, :oxley_cross, :fairground, :weavers])
  + through(:highway, [:weavers, :mill_lane, :boathouse, :campus, :stadium])
  + through(:highway, [:stadium, :pine_hollow, :observatory])
  + through(:highway, [:granary, :barley_end, :net_lofts, :west_quay, :east_quay, :cannery])
  + through(:highway, [:cannery, :cider_press, :pear_tree, :long_acre])
  + through(:highway, [:sawmill, :fairground, :tollhouse, :west_circle, :barley_end])
  + through(:highway, [:beacon, :stadium, :county_general, :east_mall, :cider_press])
  + through(:street, [:elm_park, :west_circle, :brewery, :guildhall, :market, :union_street])
  + through(:street, [:union_street, :ironside, :east_mall, :airfield, :sheepwash])
  + through(:street, [:tannery, :mill_lane, :cathedral, :market, :chandlers, :west_quay])
  + through(:street, [:oxley_cross, :tollhouse, :st_brides, :cathedral, :guildhall, :chandlers])
  + through(:street, [:weavers, :st_brides, :guildhall])
  + through(:street, [:chandlers, :brewery, :net_lofts])
  + through(:street, [:waterworks, :boathouse, :gasworks, :union_street, :customs, :east_quay])
  + through(:street, [:campus, :gasworks, :rail_yard, :county_general, :linden, :thistle_moor])
  + through(:street, [:waterworks, :campus, :rail_yard, :ironside, :customs, :cannery])
  + through(:street, [:pine_hollow, :linden, :airfield, :pear_tree, :dunes, :lighthouse])
  + through(:street, [:quarry, :sawmill, :tannery, :weavers])
  + through(:street, [:ironside, :cider_press, :vale_school])
  + through(:lane, [:dairy, :crow_pass, :high_farm, :sawmill, :larch_green, :west_dam, :east_dam])
  + through(:lane, [:east_dam, :beacon, :juniper_top, :observatory, :thistle_moor, :sheepwash])
  + through(:lane, [:crow_pass, :quarry, :oxley_cross, :elm_park, :windmill, :granary])
  + through(:lane, [:granary, :heron_creek, :salt_pans, :oyster_hard, :west_quay])
  + through(:lane, [:barley_end, :salt_pans, :net_lofts, :oyster_hard])
  + through(:lane, [:east_quay, :ferry_slip, :cannery, :vale_school, :dunes])
  + through(:lane, [:sheepwash, :long_acre, :lighthouse])
  + through(:lane, [:east_dam, :waterworks, :beacon, :pine_hollow, :juniper_top])
  + through(:lane, [:larch_green, :tannery, :west_dam])
  + through(:lane, [:high_farm, :quarry, :fairground])

fn through(grade: Grade, stops: [Place]) -> List<Road> {
  List.filled_by(stops.size - 1, i => Road.new(stops[i], stops[i + 1], grade))
}

fn Road.new(from: Place, to: Place, grade: Grade) -> Road {
  minutes = (from.x - to.x).hypot(from.y - to.y) / grade.speed
  steps = (minutes * 60.0 / F64(step_seconds)).round().to_int() else panic("a road has a length")
  bridge = Bridge.all.first_where(bridge => bridge.west == from and bridge.east == to)
  Road { from, to, grade, seconds: steps * step_seconds, bridge }
}

pub fn Road.joins(self, a: Place, b: Place) -> Bool {
  (@from == a and @to == b) or (@from == b and @to == a)
}

pub fn Road.is_open(self, closed: [Bridge]) -> Bool {
  bridge = @bridge else return true
  not closed.has(bridge)
}
