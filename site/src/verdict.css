.verdict {
  --tone: var(--destructive);
  --wash: var(--destructive-soft);
  border-color: color-mix(in srgb, var(--tone) 30%, var(--border));
  background: linear-gradient(100deg, var(--wash), var(--card) 55%);
}

.finishes { --tone: var(--success); --wash: var(--success-soft) }
.summary { display: flex; flex-wrap: wrap; align-items: center; justify-content: space-between; gap: 0.5rem 2rem }
h2 { display: flex; align-items: center; gap: 0.5rem; margin: 0; color: var(--tone); font-size: 1.375rem }

.figures { display: flex; flex-wrap: wrap; gap: 0.25rem min(2rem, 4vw); margin: 0; line-height: 1.25 }
.figures div { display: block }
dt { color: var(--muted-foreground); font-size: 0.75rem }
dd { margin: 0; font-size: 1.0625rem; font-weight: 600 }

.part { display: grid; grid-template-columns: 5rem 1fr; align-items: baseline }
h3 { margin: 0; color: var(--muted-foreground); font-size: 0.75rem; font-weight: 400 }
.part ul { display: grid; gap: 0.125rem; margin: 0; padding: 0; list-style: none; font-size: 0.8125rem }
.part li { margin: 0 }
.fixes { display: flex; flex-wrap: wrap; gap: 0.375rem }
.fixes button { border: 1px solid var(--new); background: var(--card); color: var(--primary-text) }
/* A fix that adds machines to several zones is wider than a phone. */
.fixes button { flex: initial; height: auto; white-space: normal; text-align: start }
.fixes button:hover { background: var(--selected) }
.luck-note { display: flex; flex-basis: 100%; align-items: center; gap: 0.25rem; margin: 0; font-size: 0.75rem }
.luck-note span { display: flex }

.caution {
  display: flex;
  align-items: center;
  gap: 0.5rem;
  margin: 0;
  padding: 0.375rem 0.625rem;
  border-radius: var(--radius);
  background: var(--warning-soft);
  color: var(--warning);
}

@media (width < 40rem) {
  .part { grid-template-columns: 1fr; gap: 0.25rem }
  h2 { font-size: 1.125rem }
}
