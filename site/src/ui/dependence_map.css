/* A wide diagram shrinks a little to fit, and after that it scrolls. */
svg {
  display: block;
  width: clamp(var(--width) * 0.65, 100%, var(--width));
  max-width: none;
  margin: 0.5rem auto;
  overflow: visible;
}

.hint { margin: 0 }
.legend { margin: 0; text-align: center }
.arrow { fill: none; stroke: var(--muted-foreground); stroke-width: 1.2; stroke-linecap: round }
.arrow.denied { stroke: var(--alarm); stroke-width: 2.2 }

.node { color: oklch(var(--symbol-tone) var(--hue)); cursor: pointer }
.node:not(:focus-visible) { outline: none }
circle { fill: var(--paper); stroke: currentcolor; stroke-width: 1.5 }
.gone circle { fill: var(--desk); stroke-width: 1; stroke-dasharray: 3 3 }
[aria-pressed="true"] circle { fill: color-mix(in srgb, currentcolor 20%, var(--paper)) }

text {
  fill: currentcolor;
  font: italic 600 17px var(--font-serif);
  text-anchor: middle;
  dominant-baseline: central;
}
