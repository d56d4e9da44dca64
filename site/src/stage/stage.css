.stage { position: relative }
svg { display: block; width: 100%; user-select: none }

.trail polyline { fill: none; stroke: var(--twin); stroke-width: 2; stroke-linejoin: round }
.trail ellipse { fill: var(--twin) }
.trail .star { fill: var(--gold); stroke: var(--twin); stroke-width: 1.5; stroke-linejoin: round }
