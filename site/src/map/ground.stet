// The lower layers of the map: the land, the homes, the gaps and the shaded roads.
import ../rules/county { Bank, Neighborhood, Place }
import ../rules/crew { Crew }
import ../rules/network { Network }
import ../rules/roads { Grade }
import ../rules/standby { Effect }
import ./land
import ./shading { Band }

const casings: List<Text> =
  Grade.all.map(grade => land.roads_path(roads.all.filter(road => road.grade == grade)))

// `gaps` are the places that are beyond a timely response.
pub view Land(gaps: [Place], preview: Effect) {
  <defs>
    <clipPath id="county"><path d={land.outline}/></clipPath>
    for bank in Bank.all {
      <clipPath id="bank-{Int(bank)}"><path d={land.bank_path(bank)}/></clipPath>
    }
    <pattern
      id="hatch"
      width="7"
      height="7"
      patternUnits="userSpaceOnUse"
      patternTransform="rotate(45)"
    >
      <rect class="hatch-ground" width="7" height="7"/>
      <rect class="hatch-line" width="1.5" height="7"/>
    </pattern>
  </defs>
  <path class="shallows" d={land.outline}/>
  <path class="shore" d={land.outline}/>
  <g clip-path="url(#county)">
    for bank in Bank.all { <Districts bank={bank} gaps={gaps} preview={preview}/> }
  </g>
  <path class="river" clip-path="url(#county)" d={land.river}/>
  <path class="reservoir" d={land.reservoir}/>
  for place in Place.all {
    <path class="homes" class.exposed={gaps.has(place)} d={land.homes_path(place)}/>
  }
}

view Districts(bank: Bank, gaps: [Place], preview: Effect) {
  live places = Place.all.filter(place => place.neighborhood.bank == bank)

  <g clip-path="url(#bank-{Int(bank)})">
    for place in @places {
      <path
        class="district tint-{Int(place.neighborhood) % 4}"
        class.gained={preview.gained.has(place)}
        class.lost={preview.lost.has(place)}
        data-place={place.title}
        d={land.district(place)}
      />
    }
    for place in @places {
      <path
        class="gap"
        class.open={gaps.has(place)}
        class.faint={preview.gained.has(place)}
        data-place={place.title}
        d={land.district(place)}
      />
    }
  </g>
}

pub view Roads(network: Network, crews: [Crew]) {
  live paths = shading.paths(network, crews)

  for grade in Grade.all {
    <path class="casing {grade.name}" d={casings[Int(grade)]}/>
  }
  for band in Band.all { <path class="road {band.name}" d={@paths[Int(band)]}/> }
}

pub view Names(gaps: [Place]) {
  for neighborhood in Neighborhood.all {
    (x, y) = land.label_at(neighborhood)
    <text
      class="name"
      class.exposed={gaps.any(place => place.neighborhood == neighborhood)}
      x={x}
      y={y}
    >
      {neighborhood.title}
    </text>
  }
}
