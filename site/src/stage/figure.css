path { stroke-linecap: round; stroke-linejoin: round }

.shadow { fill: #000; opacity: 0.35 }
.leg { fill: none; stroke: #efe6da; stroke-width: 6 }
.coat { fill: var(--twin) }
.sleeve { stroke: color-mix(in srgb, var(--twin) 80%, #000); stroke-width: 7.5 }
.collar { fill: #fffaf0 }
.skin { fill: #f3cfae }
.hair { fill: #8a4a32 }
.buttons { stroke: #1b1220; stroke-width: 3; opacity: 0.5 }
.eyes { stroke: #1b1220; stroke-width: 3.4 }
.cheeks { stroke: #eea08f; stroke-width: 5 }
.mouth { fill: #7a2b3a }
