.actions, .sheet, .manifest { width: 100%; max-width: 62rem; margin-inline: auto }
.actions label { display: flex; align-items: center; gap: 0.5rem; white-space: nowrap }
.sheet { gap: 1.25rem; padding: min(1.75rem, 4vw) }
.sheet :global(tr) { --row-background: var(--card) }
h2 { margin: 0; font-size: 1.5rem; overflow-wrap: anywhere }
h3 { margin: 0 0 0.375rem; font-size: 1rem }
p { margin: 0 }

.facts { display: grid; grid-template-columns: repeat(auto-fit, minmax(min(20rem, 100%), 1fr)); gap: 1.25rem 2.5rem }
dl { display: block; margin: 0 }
dl div { display: flex; align-items: baseline; justify-content: space-between; gap: 1rem; padding-block: 0.25rem; border-top: 1px solid var(--border) }
dt { color: var(--muted-foreground) }
dd { margin: 0; text-align: end }

@media print {
  .actions, .manifest { display: none }
  .sheet { padding: 0; border: 0 }
}
