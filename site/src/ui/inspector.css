.parts { flex: 1; min-height: 0; margin: 0; padding: 0 }

/* It keeps its height when it's empty, so that selecting a node doesn't move the diagram. */
.selection {
  display: grid;
  flex: none;
  align-items: center;
  height: 6.5rem;
  border-top: 1px solid var(--border);
  background: var(--paper);
}

.nothing { text-align: center }
aside :global([role="tablist"]) { flex: none; padding-inline: 1rem }

@media (max-width: 760px) {
  .selection { height: 100%; border: 0 }
}
