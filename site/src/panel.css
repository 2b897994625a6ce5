.panel { padding: 0.875rem 1rem 0 }
p { margin: 0; font-size: 0.8125rem }
section { display: grid; gap: 0.5rem; padding-block: 0.875rem }
section + section { border-top: 1px solid var(--border) }

h2 {
  display: flex;
  align-items: center;
  gap: 0.25rem;
  margin: 0;
  color: var(--muted-foreground);
  font-size: 0.75rem;
  letter-spacing: 0.05em;
  text-transform: uppercase;
}

label { display: block; font-weight: inherit }
select { width: 9.625rem }
.changeover { --entry-width: 2.25rem }
.changeover select { width: 5.5rem }
