.app { display: grid; grid-template: auto 1fr / 20.5rem minmax(0, 1fr); min-height: 100dvh }

header {
  display: flex;
  flex-wrap: wrap;
  grid-column: 1 / -1;
  align-items: center;
  gap: 0.25rem 1rem;
  min-height: 3rem;
  padding: 0.25rem 1rem;
  border-bottom: 1px solid var(--border);
  background: var(--card);
}

h1 { display: flex; align-items: center; gap: 0.5rem; width: 19.5rem; margin: 0; font-size: 1.0625rem }
h1 :global(svg) { color: var(--new) }
main { padding: 1rem }
main, .screen { display: grid; grid-template-columns: minmax(0, 1fr); align-content: start; gap: 0.75rem }
.screen { margin: 0; padding: 0 }
