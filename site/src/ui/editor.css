.scroller { flex: 1; min-height: 0; overflow-y: auto; background: var(--paper) }

.paper {
  --numbers: 2.6rem;
  --margin: clamp(8rem, var(--lanes) * 1.1rem, 16vw);
  --gutter: calc(var(--numbers) + var(--margin) + 1.25rem);
  --lane-width: min(1.3rem, var(--margin) / var(--lanes));
  --leading: 28px;
  position: relative;
  min-height: 100%;
  max-width: 64rem;
}

/* The two layers have to wrap at the same places, so no paint may change a letter's width. */
.lines, textarea {
  font: 17px / var(--leading) var(--font-serif);
  font-kerning: none;
  font-variant-ligatures: none;
  letter-spacing: 0;
  tab-size: 4;
}

.writing, textarea { white-space: pre-wrap; overflow-wrap: break-word; text-wrap: wrap }
.lines { padding: 1rem 0 4rem }
.line { position: relative; padding: 0 1.5rem 0 var(--gutter); scroll-margin: 4rem }
.line.current { background: color-mix(in oklch, var(--foreground) 4%, transparent) }
.writing { position: relative; min-height: var(--leading) }

textarea {
  position: absolute;
  inset: 0 0 0 var(--gutter);
  width: calc(100% - var(--gutter));
  height: 100%;
  max-height: none;
  padding: 1rem 1.5rem 0 0;
  border: 0;
  border-radius: 0;
  outline: 0;
  box-shadow: none;
  overflow: hidden;
  resize: none;
  field-sizing: fixed;
  background: none;
  color: transparent;
  caret-color: var(--foreground);
}

textarea::selection { color: transparent; background: oklch(0.65 0.15 255 / 0.25) }

.line-number {
  position: absolute;
  left: 0;
  width: calc(var(--numbers) - 0.7rem);
  text-align: right;
  font: 11px / var(--leading) var(--font-sans);
  color: var(--muted-foreground);
}

.line-number.warned { color: var(--alarm); font-weight: 700; box-shadow: inset 3px 0 var(--alarm) }

.band {
  --tone: var(--case);
  position: absolute;
  inset: 0 0.75rem 0 calc(var(--gutter) - 1rem + min(var(--depth), 3) * 4px);
  border-left: 2px solid var(--tone);
  background: color-mix(in oklch, var(--tone) 9%, transparent);
}

.band.in-supposition { --tone: var(--supposition) }
.band.first { border-top-right-radius: 8px }
.band.last { border-bottom-right-radius: 8px; bottom: 1px }

.lifeline {
  position: absolute;
  inset-block: 0;
  left: calc(var(--numbers) + var(--lane) * var(--lane-width));
  width: var(--lane-width);
  cursor: pointer;
  color: oklch(var(--symbol-tone) var(--hue));
}

.lifeline::before {
  content: "";
  position: absolute;
  inset: 0 auto 0 calc(50% - 1px);
  border-left: 2px solid;
  opacity: 0.45;
}

.lifeline.assumed { color: var(--muted-foreground) }
.lifeline.assumed::before { border-left-style: dotted }
.lifeline.first::before { top: calc(var(--leading) / 2) }
.lifeline.last::before { bottom: 5px }

.lifeline.last:not(.first)::after {
  content: "";
  position: absolute;
  inset: auto calc(50% - 4px) 3px;
  border-top: 2px solid;
}

.birth {
  position: absolute;
  top: calc(var(--leading) / 2);
  left: 50%;
  translate: -50% -50%;
  min-width: clamp(15px, var(--lane-width), 19px);
  border: 1px solid;
  border-radius: 10px;
  background: var(--paper);
  font: italic 12px / 17px var(--font-serif);
  text-align: center;
  white-space: nowrap;
}

.assumed .birth { min-width: 9px; height: 9px; border-radius: 1px; rotate: 45deg }

.lifeline:hover::before, .lifeline.selected::before { opacity: 1 }
.selected .birth { z-index: 1; box-shadow: 0 0 0 3px color-mix(in oklch, currentcolor 25%, transparent) }

.ink-aside { color: var(--muted-foreground) }
.ink-dollar { opacity: 0.35 }
.ink-heading { -webkit-text-stroke: 0.7px }
.ink-keyword { -webkit-text-stroke: 0.35px }
.known { color: oklch(var(--symbol-tone) var(--hue)); -webkit-text-stroke: 0.25px }

.known.selected {
  --glow: color-mix(in oklch, currentcolor 18%, transparent);
  border-radius: 3px;
  background: var(--glow);
  box-shadow: 0 0 0 2px var(--glow);
}

.flagged {
  background: color-mix(in oklch, var(--alarm) 12%, transparent);
  text-decoration: underline wavy var(--alarm) 1px;
  text-decoration-skip-ink: none;
  text-underline-offset: 4px;
}

.ink-symbol.flagged:not(.known) { color: var(--alarm) }

@media (max-width: 760px) {
  .paper { --numbers: 1.9rem; --margin: 3.2rem; --leading: 26px }
  .lines { padding-bottom: 2rem }
  .lines, textarea { font-size: 16px }
  .birth { min-width: 13px; font-size: 10px; line-height: 11px }
}
