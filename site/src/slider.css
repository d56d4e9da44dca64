/* No width depends on a value, so a button stays under the finger that's pressing it. */
.slider { display: flex; align-items: center }
label { width: var(--label-width, auto) }
.slider input { flex: 1; width: 0; min-width: 0 }
button { touch-action: manipulation }
output { width: var(--output-width); font-size: 13px; font-variant-numeric: tabular-nums; white-space: nowrap }
