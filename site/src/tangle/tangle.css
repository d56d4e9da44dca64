svg { width: 100%; margin-block: auto; cursor: ew-resize; touch-action: pan-y; user-select: none }

text { fill: var(--twin, var(--muted-foreground)); font-size: 11px }
.time { text-anchor: middle }
.rule { stroke: #ffffff12 }
.together { fill: var(--gold); opacity: 0.12 }
.crosshair { stroke: var(--gold); stroke-dasharray: 2 3; opacity: 0.6 }
.playhead { stroke: #fff; stroke-width: 1.5 }
.knot { fill: var(--gold); filter: drop-shadow(0 0 5px var(--gold)) }

.thread polyline { fill: none; stroke: var(--twin); stroke-width: 1.5 }
.lane { stroke: var(--twin); stroke-width: 8; opacity: 0.16 }
.beat { fill: var(--panel); stroke: var(--twin); stroke-width: 1.2 }
.beat.played { fill: var(--twin); stroke-width: 2 }

/* Six twins leave room for only one row here, so the sentence takes two small lines if it has to. */
footer { --gap: 4px 12px; min-height: 28px }
footer p { flex: 1 1 9em; margin: 0; font-size: 13px; line-height: 14px }
footer b { color: var(--gold); white-space: nowrap }
.swing { --output-width: 2.4em; flex: 1 1 170px; max-width: 240px }
.pace { --gap: 2px }
.pace .track { width: 9em }
.pace output { min-width: 4.2em; font-variant-numeric: tabular-nums; text-align: right }

@media (max-width: 760px) {
  footer p, .swing, .pace { flex-basis: 100%; max-width: none }
  .pace .track { flex: 1 }
}

@media (forced-colors: active) {
  svg { forced-color-adjust: none; background: var(--night); box-shadow: 0 0 0 4px var(--night) }
  .together { opacity: 0.25 }
}
