.guide { width: min(34rem, 100vw); max-width: none }
header { display: flex; align-items: center; justify-content: space-between }
h2 { margin: 0 }
h3 { margin: 0; font: 700 1.1rem var(--font-serif) }
section p { margin: 0.25rem 0 0.5rem }
.sample { padding: 0.5rem 0.75rem; border-radius: 0.5rem; background: var(--desk) }
.sample .quote { white-space: pre-line }
.objection { margin-top: 0.2rem; font-size: 0.8rem; color: var(--alarm) }
