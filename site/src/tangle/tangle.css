svg { width: 100%; margin-block: auto; cursor: ew-resize; touch-action: pan-y; user-select: none }

text { fill: var(--twin, var(--muted-foreground)); font-size: 11px }
.time { text-anchor: middle }
.rule { stroke: #ffffff12 }
.together { fill: var(--gold); opacity: 0.12 }
.crosshair { stroke: var(--gold); stroke-dasharray: 2 3; opacity: 0.6 }
.playhead { stroke: #fff; stroke-width: 1.5 }
.knot { fill: var(--gold); filter: drop-shadow(0 0 5px var(--gold)) }

.thread polyline { fill: none; stroke: var(--twin); stroke-width: 1.5 }
.lane { stroke: var(--twin); stroke-width: 8; opacity: 0.16 }
.beat { fill: var(--panel); stroke: var(--twin); stroke-width: 1.2 }
.beat.played { fill: var(--twin); stroke-width: 2 }

footer { min-height: 28px }
footer p { margin: 0 }
footer b { color: var(--gold) }
.pace input { width: 9em }
.pace output { min-width: 4.2em; font-variant-numeric: tabular-nums; text-align: right }
