polyline, path {
  fill: none;
  stroke: var(--twin);
  stroke-width: 2;
  stroke-linecap: round;
  stroke-linejoin: round;
}

ellipse { fill: var(--twin) }
.star { fill: var(--gold); stroke: var(--twin); stroke-width: 1.5; stroke-linejoin: round }

.trail:not(.chosen) :not(.star) { opacity: 0.55 }
.chosen polyline { stroke-width: 3.5 }
.trail .detour { stroke-width: 2; stroke-dasharray: 2 6 }

.line { stroke: var(--gold); stroke-width: 12; opacity: 0.35 }
