// Wendle County, an invented island. The River Wendle runs from a reservoir in the north to the
// sea, and splits it in two.

pub type Bank = west | east

pub table Neighborhood | title: Str      | bank: Bank {
  crow_fell            | "Crow Fell"     | :west
  larchwood            | "Larchwood"     | :west
  millbrook            | "Millbrook"     | :west
  oxley                | "Oxley"         | :west
  old_town             | "Old Town"      | :west
  westgate             | "Westgate"      | :west
  barley_flats         | "Barley Flats"  | :west
  ropewalk             | "Ropewalk"      | :west
  saltmarsh            | "Saltmarsh"     | :west
  highwater            | "Highwater"     | :east
  juniper_hills        | "Juniper Hills" | :east
  college_park         | "College Park"  | :east
  foundry              | "Foundry"       | :east
  eastfield            | "Eastfield"     | :east
  thistledown          | "Thistledown"   | :east
  dockside             | "Dockside"      | :east
  orchard_vale         | "Orchard Vale"  | :east
  gull_point           | "Gull Point"    | :east
}

pub type Residents = Int where 0 <= it <= 10_000

// A place is a road junction and the homes around it. Every resident lives in exactly one.
pub table Place  | title: Str        | neighborhood: Neighborhood | x: F64 | y: F64 | residents: Residents {
  crow_pass      | "Crow Pass"       | :crow_fell                 | 105.0  | 105.0  | 400
  high_farm      | "High Farm"       | :crow_fell                 | 200.0  | 70.0   | 500
  quarry         | "Quarry Gate"     | :crow_fell                 | 190.0  | 160.0  | 900
  sawmill        | "Sawmill"         | :larchwood                 | 300.0  | 115.0  | 1400
  larch_green    | "Larch Green"     | :larchwood                 | 390.0  | 72.0   | 1200
  west_dam       | "West Dam"        | :larchwood                 | 485.0  | 92.0   | 600
  tannery        | "Tannery Row"     | :millbrook                 | 410.0  | 165.0  | 1800
  mill_lane      | "Mill Lane"       | :millbrook                 | 438.0  | 240.0  | 2600
  weavers        | "Weavers Court"   | :millbrook                 | 352.0  | 245.0  | 2400
  dairy          | "The Dairy"       | :oxley                     | 75.0   | 235.0  | 500
  oxley_cross    | "Oxley Cross"     | :oxley                     | 168.0  | 268.0  | 1700
  fairground     | "Fairground"      | :oxley                     | 262.0  | 215.0  | 1300
  cathedral      | "Cathedral Close" | :old_town                  | 425.0  | 315.0  | 3400
  market         | "Market Square"   | :old_town                  | 468.0  | 378.0  | 4200
  guildhall      | "Guildhall"       | :old_town                  | 398.0  | 398.0  | 3800
  st_brides      | "St. Bride's"     | :old_town                  | 345.0  | 335.0  | 2800
  tollhouse      | "Tollhouse"       | :westgate                  | 265.0  | 318.0  | 2200
  elm_park       | "Elm Park"        | :westgate                  | 178.0  | 372.0  | 1600
  west_circle    | "West Circle"     | :westgate                  | 255.0  | 410.0  | 2500
  brewery        | "Brewery Yard"    | :westgate                  | 325.0  | 440.0  | 2300
  windmill       | "Windmill"        | :barley_flats              | 82.0   | 420.0  | 500
  granary        | "Granary"         | :barley_flats              | 128.0  | 512.0  | 800
  barley_end     | "Barley End"      | :barley_flats              | 222.0  | 500.0  | 1400
  chandlers      | "Chandlers Row"   | :ropewalk                  | 405.0  | 472.0  | 2900
  west_quay      | "West Quay"       | :ropewalk                  | 422.0  | 545.0  | 2400
  net_lofts      | "Net Lofts"       | :ropewalk                  | 330.0  | 535.0  | 1900
  heron_creek    | "Heron Creek"     | :saltmarsh                 | 140.0  | 605.0  | 400
  salt_pans      | "Salt Pans"       | :saltmarsh                 | 250.0  | 598.0  | 900
  oyster_hard    | "Oyster Hard"     | :saltmarsh                 | 365.0  | 618.0  | 1100
  east_dam       | "East Dam"        | :highwater                 | 622.0  | 98.0   | 700
  waterworks     | "Waterworks"      | :highwater                 | 605.0  | 172.0  | 1500
  beacon         | "Beacon Corner"   | :highwater                 | 708.0  | 135.0  | 1300
  juniper_top    | "Juniper Top"     | :juniper_hills             | 805.0  | 78.0   | 700
  observatory    | "Observatory"     | :juniper_hills             | 905.0  | 125.0  | 400
  pine_hollow    | "Pine Hollow"     | :juniper_hills             | 822.0  | 182.0  | 1300
  boathouse      | "Boathouse"       | :college_park              | 540.0  | 245.0  | 2200
  campus         | "Campus Gate"     | :college_park              | 622.0  | 252.0  | 3900
  stadium        | "Stadium"         | :college_park              | 705.0  | 222.0  | 2100
  gasworks       | "Gasworks"        | :foundry                   | 572.0  | 315.0  | 2700
  union_street   | "Union Street"    | :foundry                   | 572.0  | 382.0  | 4000
  rail_yard      | "Rail Yard"       | :foundry                   | 645.0  | 335.0  | 3100
  ironside       | "Ironside"        | :foundry                   | 638.0  | 415.0  | 3300
  county_general | "County General"  | :eastfield                 | 722.0  | 310.0  | 2400
  linden         | "Linden Avenue"   | :eastfield                 | 802.0  | 278.0  | 2000
  east_mall      | "East Mall"       | :eastfield                 | 732.0  | 395.0  | 2800
  airfield       | "Airfield"        | :eastfield                 | 822.0  | 368.0  | 1500
  thistle_moor   | "Thistle Moor"    | :thistledown               | 915.0  | 248.0  | 500
  sheepwash      | "Sheepwash"       | :thistledown               | 928.0  | 362.0  | 600
  long_acre      | "Long Acre"       | :thistledown               | 898.0  | 462.0  | 700
  customs        | "Customs House"   | :dockside                  | 562.0  | 468.0  | 3000
  east_quay      | "East Quay"       | :dockside                  | 532.0  | 542.0  | 2300
  cannery        | "Cannery"         | :dockside                  | 622.0  | 522.0  | 2500
  ferry_slip     | "Ferry Slip"      | :dockside                  | 605.0  | 598.0  | 1200
  cider_press    | "Cider Press"     | :orchard_vale              | 705.0  | 482.0  | 1900
  pear_tree      | "Pear Tree"       | :orchard_vale              | 798.0  | 468.0  | 1400
  vale_school    | "Vale School"     | :orchard_vale              | 715.0  | 568.0  | 1500
  dunes          | "The Dunes"       | :gull_point                | 815.0  | 562.0  | 1000
  lighthouse     | "Lighthouse"      | :gull_point                | 902.0  | 605.0  | 500
}

// Each crew starts its shift at a station of its own.
pub const stations: List<Place> = [
  :quarry, :larch_green, :market, :barley_end, :campus, :customs, :observatory, :long_acre,
]

// A crew can stand by at any station, or at one of a few other corners.
pub const posts: List<Place> =
  stations + [:fairground, :mill_lane, :west_circle, :west_quay, :stadium, :east_mall, :cider_press]

pub const hospitals: List<Place> = [:st_brides, :county_general]

pub const population: Int = Place.all.sum(place => place.residents)

pub fn Neighborhood.places(self) -> List<Place> {
  Place.all.filter(place => place.neighborhood == self)
}

pub fn Neighborhood.residents(self) -> Int { @places().sum(place => place.residents) }
