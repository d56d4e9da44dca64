.controls {
  display: grid;
  grid-template-columns: 5.8em minmax(0, 1fr);
  align-items: center;
  gap: 6px;
  padding-top: 10px;
  border-top: 1px solid var(--rule);
}

h3 { margin: 0; color: var(--twin); font: 600 13px var(--font-sans); white-space: nowrap }
.row { --gap: 4px; grid-column: -2 }
button { padding-inline: 8px }

/* It's as wide for every name. If it wrapped for only some, choosing them could move the room. */
button.remove { flex-direction: column; align-items: end; gap: 0 }
.remove::after { content: attr(data-every-label); height: 0; overflow: hidden; visibility: hidden; white-space: pre }

@container (max-width: 430px) {
  .controls { grid-template-columns: minmax(0, 1fr) }
  button { gap: 4px; padding-inline: 5px }
}
