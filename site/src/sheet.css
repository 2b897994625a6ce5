.actions, .sheet, .manifest { width: 100%; max-width: 62rem; margin-inline: auto }
.actions label { display: flex; align-items: center; gap: 0.5rem; white-space: nowrap }
.sheet { gap: 1.25rem; padding: min(1.75rem, 4vw) }
.sheet :global(tr) { --row-background: var(--card) }
h2 { margin: 0; font-size: 1.5rem; overflow-wrap: anywhere }
h3 { margin: 0 0 0.375rem; font-size: 1rem }
p { margin: 0 }

.facts { display: grid; grid-template-columns: repeat(auto-fit, minmax(min(20rem, 100%), 1fr)); gap: 1.25rem 2.5rem }
dl { display: block; margin: 0; columns: 20rem; column-gap: 2.5rem }
dl div { display: flex; align-items: baseline; justify-content: space-between; gap: 1rem; padding-block: 0.25rem; border-top: 1px solid var(--border); break-inside: avoid }
dt { color: var(--muted-foreground) }
dd { margin: 0; text-align: end }

.machine-table { container: machines / inline-size }

/* Where seven columns don't fit, the figures pair up under memory, CPU and copies. */
@container machines (width < 39rem) {
  .machine-table :global(tr) {
    display: grid;
    grid-template: auto auto / 2.25rem 6fr 8fr 6fr;
    grid-auto-flow: column;
    padding-block: 0.375rem;
    border-bottom: 1px solid var(--border);
    font-size: 0.8125rem;
  }

  .machine-table :global(tr > *) { min-width: 0; height: auto; padding: 0; border: 0; box-shadow: none; white-space: normal }
  .machine-table :global(tr > :first-child) { grid-row: span 2 }
  .machine-table :global(th) { font-size: 0.75rem }
}

@media print {
  .actions, .manifest { display: none }
  .sheet { padding: 0; border: 0 }
  /* A table's box has a gutter, which would reach past the paper's margin. */
  .sheet :global(div:has(> table)) { margin-inline: 0; padding-inline: 0 }
}
