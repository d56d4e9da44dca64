/* The walls warm and the windows light up as the twins meet. */
.plaster { fill: color-mix(in srgb, #80607a var(--glow), #4d4168) }
.wainscot { fill: #3b3155 }
.molding { fill: #75669a }
.door { fill: #2b2340; stroke: #75669a; stroke-width: 2.5 }
.door-panel { fill: #372d51 }
.knob { fill: #c9a86a }
.pane {
  fill: color-mix(in srgb, var(--gold) var(--glow), #1a2247);
  stroke: #8a7bb0;
  stroke-width: 3;
  stroke-linejoin: round;
}
.floor { stroke: #75669a; stroke-width: 2; stroke-linejoin: round }
.tile { fill: #fff; opacity: 0.075 }

text { fill: var(--muted-foreground); font-family: var(--font-heading); font-style: italic }
.tiny { font-size: 19px; text-anchor: middle }

/* The dark edge keeps these words readable on a star or a spotlight. */
.huge {
  font-size: 26px;
  text-anchor: end;
  stroke: var(--night);
  stroke-width: 0.3em;
  stroke-linejoin: round;
  paint-order: stroke;
}

@container (max-width: 500px) {
  .tiny { font-size: 30px }
  .huge { font-size: 40px; translate: 0 10px }
}
