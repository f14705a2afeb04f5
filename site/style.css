@import "stet/look";

@palette { color: #3b4f9e; gray: warm }

:root {
  --font-serif: "STIX Two Text", Charter, "Iowan Old Style", Cambria, "Noto Serif", "Liberation Serif", serif;
  --paper: light-dark(#fffefb, #191817);
  --desk: light-dark(#f6f3ec, #211f1d);
  --alarm: light-dark(#c0261d, #ff8a7d);
  --case: oklch(0.62 0.09 250);
  --supposition: oklch(0.7 0.12 75);
  /* A symbol's lightness and chroma. Its hue comes from its element's --hue. */
  --symbol-tone: 0.49 0.15;
}

@media (prefers-color-scheme: dark) {
  :root { --symbol-tone: 0.8 0.12 }
}

.app { display: flex; flex-direction: column; height: 100dvh; background: var(--desk) }
.app > main { flex: 1; min-height: 0 }
.column { display: flex; flex-direction: column; height: 100%; min-height: 0 }

.inspected { height: 100%; padding: 0.75rem 1rem; overflow: auto }
.hint { margin: 0 0 0.6rem; font-size: 0.8rem; color: var(--muted-foreground) }
.nothing { margin: 1rem 0; font: italic 1rem / 1.4 var(--font-serif); color: var(--muted-foreground) }
.quote { font: 1rem / 1.3 var(--font-serif); overflow-wrap: anywhere }
.facts { font-size: 0.78rem; line-height: 1.3; color: var(--muted-foreground) }
.facts .symbol { font-size: 0.95rem }

.symbol {
  font-family: var(--font-serif);
  font-style: italic;
  font-weight: 600;
  color: oklch(var(--symbol-tone) var(--hue));
}
