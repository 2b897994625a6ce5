h2 { margin: 0; font-size: 1rem }
p { margin: 0; font-size: 0.8125rem }
.note { display: flex; align-items: center; gap: 0.25rem; font-size: 0.75rem }

.map {
  display: grid;
  grid-template-columns: max-content repeat(var(--columns), minmax(max-content, 1fr));
  align-items: center;
  gap: 3px;
  padding: 2px;
  overflow-x: auto;
  font-size: 0.75rem;
}

.column { text-align: center }
.heading { display: grid; padding-inline-end: 0.75rem; line-height: 1.2 }
.heading small { color: var(--muted-foreground); font-size: 0.6875rem }

.square {
  display: flex;
  align-items: center;
  justify-content: center;
  gap: 0.25rem;
  height: 2.125rem;
  padding-inline: 0.375rem;
  border-radius: 0.3rem;
}

.stalls { background: var(--destructive-soft); color: var(--destructive) }
.needs_luck { background: var(--warning-soft); color: var(--warning) }
.finishes { background: color-mix(in srgb, var(--new) calc(6% + 44% * var(--speed)), var(--card)) }
.square:hover { box-shadow: inset 0 0 0 1px }
.square[aria-pressed="true"] { box-shadow: inset 0 0 0 2px; font-weight: 700 }

@media (forced-colors: active) {
  .square[aria-pressed="true"] { background: Highlight; color: HighlightText }
}
