.frame {
  --tone: var(--border);
  margin: 0 0 0.4rem calc(min(var(--depth), 5) * 0.6rem);
  padding-left: 0.5rem;
  border-left: 2px solid var(--tone);
}

.frame.in-case { --tone: var(--case) }
.frame.in-supposition { --tone: var(--supposition) }
h2 { margin: 0 0 0.15rem; font: 700 1rem / 1.5 var(--font-serif) }
ul { margin: 0; padding: 0; list-style: none }
li { margin: 0 }

.entry {
  display: grid;
  grid-template-columns: 1.9rem minmax(0, 1fr);
  gap: 0.4rem;
  align-items: center;
  width: 100%;
  padding: 0.15rem 0.4rem;
  border-radius: 0.5rem;
  text-align: left;
}

.entry:hover, .entry[aria-pressed="true"] { background: var(--paper) }
.entry[aria-pressed="true"] { box-shadow: 0 0 0 1px var(--border) }
.description { display: flex; flex-wrap: wrap; align-items: baseline; gap: 0 0.6rem }
.entry-name { font-size: 1.3rem; line-height: 1.2; text-align: center; color: var(--muted-foreground) }
.covered .quote { text-decoration: line-through; color: var(--muted-foreground) }
