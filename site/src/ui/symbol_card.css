.symbol-card {
  display: grid;
  grid-template-columns: auto minmax(0, 1fr) auto;
  align-items: center;
  gap: 0.6rem;
  padding: 0.4rem 0.75rem;
}

.portrait { min-width: 2rem; font-size: 2rem; text-align: center; color: var(--muted-foreground) }
.story { display: grid; grid-template-columns: minmax(0, 1fr); grid-auto-rows: max-content; max-height: 5.7rem; overflow-y: auto }
.quote { display: block; max-width: 100%; overflow: hidden; text-align: left; text-overflow: ellipsis; white-space: nowrap }
.quote:hover { text-decoration: underline }
