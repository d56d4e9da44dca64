.cast { container-type: inline-size }
ul { display: flex; flex: 1; flex-direction: column; margin: 0; padding: 0; list-style: none }
li { display: grid; flex: 1; min-height: 36px; max-height: 76px; margin: 0 }

.member {
  display: grid;
  grid-template-columns: 3em minmax(0, 1fr) 6.4em 7.9em;
  align-items: center;
  gap: 6px;
  width: 100%;
  padding: 0 10px;
  border-radius: 8px;
  white-space: nowrap;
}

.member:hover { background: #ffffff0a }
.member[aria-pressed="true"] {
  background: color-mix(in srgb, var(--twin) 13%, transparent);
  box-shadow: inset 0 0 0 1px color-mix(in srgb, var(--twin) 55%, transparent);
}

strong { color: var(--twin); font-size: 15px }
span { color: var(--muted-foreground); font-size: 13px; font-variant-numeric: tabular-nums; text-align: right }
b { color: var(--foreground) }

.member svg { width: 100%; height: 36px; overflow: visible }
line { stroke: #ffffff26; stroke-dasharray: 2 4 }
polyline { fill: none; stroke: var(--twin); stroke-width: 2.2; stroke-linejoin: round }
polygon { fill: var(--gold) }

@container (max-width: 400px) {
  .member { grid-template-columns: 3em minmax(0, 1fr) 7.9em; row-gap: 0; padding-block: 3px }
  li { min-height: 46px }
  strong, .member svg { grid-row: span 2 }
}

/* The look has the chosen row keep its own colors, so it has to ask for the theme's. */
@media (forced-colors: active) {
  .member[aria-pressed="true"] { background: Highlight; color: HighlightText; box-shadow: none }
  .member[aria-pressed="true"] :is(strong, span, b) { color: inherit }
  .member svg { forced-color-adjust: none; border-radius: 4px; background: var(--night) }
}
