.passage { flex-flow: row wrap; align-items: center; gap: 4px 20px }

.setting { --output-width: 5.2em; flex: 1 1 220px }
.tempo { --output-width: 7.6em; flex: 2 1 280px }

p { width: 17.5em; margin: 0; color: var(--muted-foreground); font-size: 13px; white-space: nowrap }
b { color: var(--gold) }

@media (max-width: 760px) {
  h2, .setting, .tempo, p { flex-basis: 100% }
  .setting { --label-width: 3.4em; --output-width: 7.6em }
}
