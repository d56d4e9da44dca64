.stage { position: relative; align-self: center; container-type: inline-size }
svg { display: block; width: 100%; overflow: visible; cursor: crosshair; touch-action: none; user-select: none }

p { margin: 0; color: var(--muted-foreground); font-size: 14px; line-height: 1.45 }
p span { color: var(--gold) }
p b { color: var(--twin) }

/* The cross and its help are only for someone who has come to the room by the keyboard. */
.keys { position: absolute; inset: 0; pointer-events: none }
.cross { stroke: #fff; stroke-width: 3; stroke-linecap: round; pointer-events: none }
.stage:not(:focus-within) :is(.cross, #key-help), .stage:focus-within .welcome { display: none }

/* A large room has space for the words above its low corner. */
@container (min-width: 660px) {
  p { position: absolute; top: 2px; pointer-events: none }
}
