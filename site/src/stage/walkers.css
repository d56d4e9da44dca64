.walker { cursor: grab; transition: opacity 0.15s }
.walker.silent { opacity: 0.35 }
.ripple { fill: none; stroke: var(--twin); stroke-width: 2.5 }
.spotlight ellipse { fill: #fff3c9; opacity: 0.7 }

@media (prefers-reduced-motion: reduce) {
  .ripple { display: none }
}
