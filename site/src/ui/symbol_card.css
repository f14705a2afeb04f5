.symbol-card {
  display: grid;
  grid-template-columns: auto minmax(0, 1fr) auto;
  align-items: center;
  gap: 0.6rem;
  padding: 0.4rem 0.75rem;
}

.portrait { min-width: 2rem; font-size: 2rem; text-align: center; color: var(--muted-foreground) }
.story { display: grid; gap: 0.15rem; max-height: 6rem; overflow-y: auto }
.quote { text-align: left }
.quote:hover { text-decoration: underline }
