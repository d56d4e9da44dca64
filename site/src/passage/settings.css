.passage { flex-flow: row wrap; align-items: center; gap: 4px 20px }

/* No width depends on a value, so a button stays under the finger that's pressing it. */
.setting { display: flex; flex: 1 1 220px; align-items: center }
.tempo { flex: 2 1 280px }
input { flex: 1; width: 0; min-width: 0 }
button { touch-action: manipulation }
output { width: 5.2em; font-size: 13px; font-variant-numeric: tabular-nums; white-space: nowrap }
.tempo output { width: 7.6em }

p { width: 17.5em; margin: 0; color: var(--muted-foreground); font-size: 13px; white-space: nowrap }
b { color: var(--gold) }

@media (max-width: 760px) {
  h2, .setting, .tempo, p { flex-basis: 100% }
  label { width: 3.4em }
  output { width: 7.6em }
}
