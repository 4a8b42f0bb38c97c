.shallows, .shore { fill: none; stroke: var(--water); stroke-linejoin: round }
.shallows { stroke-width: 34; opacity: .35 }
.shore { stroke-width: 12 }
.district { fill: var(--tint); stroke: var(--tint); stroke-width: .6 }
.tint-0 { --tint: #1a2836 }
.tint-1 { --tint: #1e2e3d }
.tint-2 { --tint: #172431 }
.tint-3 { --tint: #213242 }
.district.gained { --tint: #17625e }
.district.lost { --tint: #54461f }

.river { fill: none; stroke: var(--water); stroke-width: 19; stroke-linecap: round }
.reservoir { fill: var(--water) }

.gap { fill: url(#hatch); opacity: 0; transition: opacity .5s }
.gap.open { opacity: 1 }
.gap.open.faint { opacity: .35 }
.hatch-ground { fill: var(--far); opacity: .14 }
.hatch-line { fill: var(--far); opacity: .26 }

.homes { stroke: #8394ad; stroke-width: 2.6; stroke-linecap: square; opacity: .6; transition: stroke .5s }
.homes.exposed { stroke: #ffb3c1; opacity: .85 }

.casing, .road { fill: none; stroke-linecap: round }
.casing { stroke: #070c14; stroke-width: 6 }
.casing.highway { stroke-width: 10 }
.road { stroke: var(--band); stroke-width: 3.2 }

.name {
  fill: #aab8cd;
  font-size: 13px;
  font-weight: 700;
  letter-spacing: .06em;
  text-anchor: middle;
  text-transform: uppercase;
  paint-order: stroke;
  stroke: #0d1522;
  stroke-width: 4;
  stroke-linejoin: round;
}

.name.exposed { fill: #ffd0d8; stroke: #3a1120 }

@container (max-width: 560px) {
  .name { font-size: 18px; letter-spacing: 0; text-transform: none }
  .road { stroke-width: 4.5 }
}
