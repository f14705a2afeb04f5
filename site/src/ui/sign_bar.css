.signs {
  display: flex;
  flex: none;
  justify-content: safe center;
  padding: 0.15rem 0.5rem;
  border-bottom: 1px solid var(--border);
  background: var(--paper);
  overflow-x: auto;
  scrollbar-width: thin;
}

button { flex: none; width: 1.95rem; padding: 0; font: 1.05rem var(--font-serif) }
