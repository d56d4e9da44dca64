svg { width: 100%; margin-block: auto; cursor: ew-resize; touch-action: pan-y; user-select: none }

text { fill: var(--twin, var(--muted-foreground)); font-size: 11px }
.time { text-anchor: middle }
.rule { stroke: #ffffff12 }
.together { fill: var(--gold); opacity: 0.12 }
.crosshair { stroke: var(--gold); stroke-dasharray: 2 3; opacity: 0.6 }
.playhead { stroke: #fff; stroke-width: 1.5 }
.knot { fill: var(--gold); filter: drop-shadow(0 0 5px var(--gold)) }

.thread polyline { fill: none; stroke: var(--twin); stroke-width: 1.5 }
.lane { stroke: var(--twin); stroke-width: 8; opacity: 0.16 }
.beat { fill: var(--panel); stroke: var(--twin); stroke-width: 1.2 }
.beat.played { fill: var(--twin); stroke-width: 2 }

/* Six twins leave room for only one row here, so the sentence takes two small lines if it has to. */
footer { --gap: 4px 12px; min-height: 28px }
footer p { flex: 1 1 9em; margin: 0; font-size: 13px; line-height: 14px }
footer b { color: var(--gold); white-space: nowrap }

@media (max-width: 760px) {
  footer p { flex-basis: 100%; max-width: none }
}

@media (forced-colors: active) {
  svg { forced-color-adjust: none; background: var(--night); box-shadow: 0 0 0 4px var(--night) }
  .together { opacity: 0.25 }
}
