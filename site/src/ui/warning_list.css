.warnings { display: flex; flex-direction: column; max-height: 38%; border-top: 1px solid var(--border) }
header { display: flex; flex-wrap: wrap; align-items: baseline; gap: 0 1rem; padding: 0.5rem 1rem }
h2 { margin: 0; font-size: 0.9rem }
h2.alarmed { color: var(--alarm) }
p { margin: 0; font-size: 0.8rem; color: var(--muted-foreground) }
ul { margin: 0; padding: 0 0.5rem; list-style: none; overflow-y: auto }
li { display: flex; align-items: center; gap: 0.25rem; margin: 0 }
li:last-child { margin-bottom: 0.5rem }

.plain {
  display: grid;
  grid-template-columns: 3.6rem 7.6rem minmax(0, 1fr);
  align-items: baseline;
  gap: 0 0.25rem;
  flex: 1;
  padding: 0.2rem 0.5rem;
  border-radius: 0.4rem;
  text-align: left;
}

.plain:hover, .here { background: color-mix(in oklch, var(--alarm) 8%, transparent) }
.place, small { font: 0.8rem var(--font-sans); color: var(--muted-foreground) }
.problem { font-size: 0.8rem; font-weight: 600; color: var(--alarm) }
.remedies { display: flex; gap: 0.25rem }
.message { font: 1rem / 1.4 var(--font-serif) }

@media (max-width: 760px) {
  li { flex-wrap: wrap; gap: 0 }
  .remedies { margin: 0 0 0.25rem 4.15rem }
  .plain { flex-basis: 100%; grid-template-columns: 3.4rem minmax(0, 1fr) }
  .warnings { max-height: 26% }
  header { display: block; padding-block: 0.35rem; line-height: 1.2 }
  h2, p { display: inline; margin-right: 0.5rem }
  .problem { display: none }
}
