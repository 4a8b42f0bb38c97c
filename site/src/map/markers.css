text { font-weight: 800; text-anchor: middle }

.hospital rect { fill: #e8eef7; stroke: var(--night); stroke-width: 2 }
.hospital path { stroke: #1d4ed8; stroke-width: 2.6 }

.place circle { fill: transparent }
.place:hover circle { fill: #ffffff14 }
.place-cursor { fill: none; outline: none; pointer-events: none }
.place-cursor:focus-visible { stroke: #fff; stroke-width: 3 }
.post { fill: var(--night); stroke: #e8eef7; stroke-width: 1.6 }

.parapet { fill: none; stroke: #8394ad; stroke-width: 1.5 }
.bridge circle { fill: #e11d48; stroke: #fff; stroke-width: 1.5 }
.bridge .bar { stroke: #fff; stroke-width: 4 }
.bridge text { fill: #8fb4dc; font-size: 12px; font-style: italic; font-weight: 400; paint-order: stroke; stroke: var(--night); stroke-width: 3 }
.bridge.closed text { fill: #fff; font-weight: 700 }

.call { pointer-events: none }
.call path { fill: var(--tone); stroke: var(--night); stroke-width: 2 }
.call text { fill: var(--night); font-size: 14px }
.ripple { fill: none; stroke: var(--tone); stroke-width: 2; opacity: .5 }

.route {
  fill: none;
  stroke: #fff;
  stroke-width: 3;
  stroke-dasharray: 0 7;
  stroke-linecap: round;
}

.arrow, .arrow-edge { fill: none; stroke-linecap: round }
.arrow { stroke: #fff; stroke-width: 4.5 }
.arrow-edge { stroke: var(--night); stroke-width: 9 }
.arrowhead { fill: #fff; stroke: var(--night) }

/* A free crew is filled in, and a busy one is hollow. */
.ambulance { transition: transform var(--glide, 0s) linear }
.ambulance .body { fill: var(--night); stroke: var(--tone); stroke-width: 2.5 }
.ambulance text { fill: var(--tone); font-size: 15px }
.ambulance .halo { fill: var(--tone); opacity: 0 }
.ambulance.free .body { fill: var(--tone); stroke: var(--night) }
.ambulance.free text { fill: var(--night) }
.ambulance.free .halo, .ambulance.responding .halo { opacity: .22 }

@media (prefers-reduced-motion: no-preference) {
  .ripple { animation: ripple 1.8s ease-out infinite }
}

@keyframes ripple {
  from { transform: scale(.3); opacity: 1 }
  to { transform: scale(1.4); opacity: 0 }
}

/* A small map keeps its markers large enough to read and to tap. */
@container (max-width: 560px) {
  .ambulance > *, .call > :not(.ripple), .hospital > *, .post { scale: 1.5 }
}
