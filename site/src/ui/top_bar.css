.bar {
  display: flex;
  align-items: center;
  gap: 0.25rem;
  padding: 0.5rem 0.75rem;
  border-bottom: 1px solid var(--border);
}

.bar h1 {
  display: flex;
  align-items: center;
  gap: 0.6rem;
  margin: 0 0.75rem 0 0;
  font: 600 1.15rem var(--font-serif);
  white-space: nowrap;
}

.mark {
  display: grid;
  place-items: center;
  width: 1.9rem;
  height: 1.9rem;
  border-radius: 0.5rem;
  background: var(--primary);
  color: var(--primary-foreground);
}

.tools { display: flex; gap: 0.25rem; margin-left: auto }
.chooser { flex: 0 1 auto; min-width: 0 }
.title { overflow: hidden; text-overflow: ellipsis; white-space: nowrap }

@media (max-width: 760px) {
  .bar h1 { margin: 0 }
  .tools { gap: 0 }
}
