.stage { position: relative; align-self: center; container-type: inline-size }
svg { display: block; width: 100%; overflow: visible; cursor: crosshair; touch-action: none; user-select: none }

p { margin: 0; color: var(--muted-foreground); font-size: 14px; line-height: 1.45 }
p span { color: var(--gold) }
p b { color: var(--twin) }

.words { position: relative; display: grid }
.welcome { grid-area: 1 / 1 }
.unseen { visibility: hidden }

/* The cross and its help are only for someone who has come to the room by the keyboard. */
.keys { position: absolute; inset: 0; pointer-events: none }
.cross { stroke: #fff; stroke-width: 3; stroke-linecap: round; pointer-events: none }
#key-help { position: absolute; top: 0; pointer-events: none }
.stage:not(:focus-within) :is(.cross, #key-help) { display: none }
.stage:focus-within .welcome { visibility: hidden }

/* A large room has space for the words above its low corner. */
@container (min-width: 660px) {
  .words { position: absolute; inset: 2px 0 auto; pointer-events: none }
}

@media (forced-colors: active) {
  .stage { forced-color-adjust: none; background: var(--night); box-shadow: 0 0 0 4px var(--night) }
}
