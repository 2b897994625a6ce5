.app { display: grid; grid-template: auto 1fr / 22rem minmax(0, 1fr); min-height: 100dvh }

header {
  display: flex;
  flex-wrap: wrap;
  grid-column: 1 / -1;
  align-items: center;
  gap: 0.25rem 1rem;
  min-height: 3rem;
  padding: 0.25rem 1rem;
  border-bottom: 1px solid var(--border);
  background: var(--card);
}

h1 { display: flex; align-items: center; gap: 0.5rem; width: 21rem; margin: 0; font-size: 1.0625rem }
h1 :global(svg) { color: var(--new) }
main { padding: 1rem }
main, .screen { display: grid; grid-template-columns: minmax(0, 1fr); align-content: start; gap: 0.75rem }
.screen { margin: 0; padding: 0 }

aside { border-inline-end: 1px solid var(--border); background: var(--sidebar) }
aside :global(.panel) { position: sticky; top: 0; max-height: 100dvh; overflow-y: auto }

.open-settings { display: none; position: fixed; z-index: 2; right: 1rem; bottom: 1rem; box-shadow: 0 2px 12px #0005 }
.drawer { display: block; max-height: 62dvh; padding: 0 }
.drawer :global(.panel) { margin: 0 }
.drawer::backdrop { background: #0002; backdrop-filter: none }

.drawer-bar {
  position: sticky;
  z-index: 1;
  top: 0;
  display: flex;
  align-items: center;
  justify-content: space-between;
  padding: 0.5rem 1rem;
  border-bottom: 1px solid var(--border);
  background: var(--popover);
}

@media screen and (width < 54rem) {
  .app { display: block }
  aside { display: none }
  header { --spacing: 3px; column-gap: 0; padding-inline: 0.625rem }
  header :global(button) { font-size: 0.8125rem }
  h1 { margin-block: 0.25rem }
  main { padding: 0.625rem 0.625rem 4.5rem }
  .open-settings { display: inline-flex }
}

@media print {
  .app { display: block; print-color-adjust: exact }
  header, aside { display: none }
  main { padding: 0 }
}
