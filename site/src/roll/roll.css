.roll { --star-row: 24px; --grid-height: clamp(192px, 15vw, 240px); display: flex; flex: 1; gap: 6px }

.pitches {
  display: grid;
  width: 2.2em;
  height: var(--grid-height);
  margin-top: var(--star-row);
  color: var(--muted-foreground);
  font-size: 10px;
  line-height: calc(var(--grid-height) / 12);
  white-space: nowrap;
}

.scroller { flex: 1; min-width: 0; overflow-x: auto; scrollbar-width: thin }

.stars, #grid {
  display: grid;
  grid-template-columns: repeat(var(--steps), minmax(0, 1fr));
  min-width: calc(var(--steps) * var(--narrowest-for-mouse));
}

.stars input {
  width: 100%;
  height: var(--star-row);
  margin: 0;
  border: 0;
  border-radius: 4px;
  outline-offset: -2px;
  appearance: none;
  background: none;
  box-shadow: none;
  color: #8579a8;
  font-size: 11px;
  cursor: pointer;
}

.stars input::before { content: none }
.stars input::after { content: "★"; display: block; line-height: var(--star-row); text-align: center }
.stars input:is(:hover, :checked) { color: var(--gold) }
.stars input:checked::after { scale: 1.9 }

#grid {
  --bar-line: #ffffff30;
  --step-line: #ffffff0d;
  --row-line: #ffffff0d;
  position: relative;
  grid-template-rows: repeat(12, minmax(0, 1fr));
  height: var(--grid-height);
  outline-offset: -2px;
  background:
    linear-gradient(90deg, var(--bar-line) 1px, transparent 0) 0 0 / calc(800% / var(--steps)) 100%,
    linear-gradient(90deg, var(--step-line) 1px, transparent 0) 0 0 / calc(100% / var(--steps)) 100%,
    linear-gradient(var(--row-line) 1px, transparent 0) 0 0 / 100% calc(100% / 12),
    var(--night);
  cursor: pointer;
  touch-action: manipulation;
  user-select: none;
}

#grid > * { pointer-events: none }
.tonic { grid-column: 1 / -1; background: #ffffff0a }
.together, .meeting, .cursor { grid-row: 1 / -1 }
.together, .meeting { background: #ffd76a1f }
#grid:focus-visible .cursor { background: #ffffff26 }
.note { margin: 1px 0 0 1px; border-radius: 4px; background: #d9d0f0 }
.note.marked { background: var(--gold); box-shadow: 0 0 10px #ffd76a99 }

.place {
  margin: 1px 0 0 1px;
  border-radius: 4px;
  outline: 2px solid var(--twin);
  outline-offset: calc(1px + var(--ring) * 2px);
  background: var(--twin);
}

@media (pointer: coarse) {
  .roll { --star-row: 32px; --grid-height: 288px }
  .stars, #grid { min-width: calc(var(--steps) * var(--narrowest-for-finger)) }
}

/* A contrast theme would wipe out the backgrounds that the grid is drawn with. */
@media (forced-colors: active) {
  #grid { --bar-line: #fff; --step-line: #ffffff30; --row-line: #ffffff66; forced-color-adjust: none }
  .together, .meeting { background: #ffd76a40 }
  #grid:focus-visible .cursor { outline: 2px solid #fff; outline-offset: -2px }
}
