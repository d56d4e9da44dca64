.swing { --output-width: 2.4em; flex: 1 1 170px; max-width: 240px }

.pace { --gap: 2px; --output-width: auto }
.pace :global(input[type="range"]) { flex: initial; width: 9em }
.pace :global(output) { min-width: 4.2em; font-size: inherit; text-align: right }

@media (max-width: 760px) {
  .swing, .pace { flex-basis: 100%; max-width: none }
  .pace :global(input[type="range"]) { flex: 1 }
}
