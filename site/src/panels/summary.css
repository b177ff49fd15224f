ul { display: grid; gap: 0.5rem; margin: 0; padding: 0; list-style: none; }
p { margin: 0; }

.problem {
  display: flex;
  align-items: center;
  gap: 0.5rem;
  padding: 0.55rem 0.7rem;
  border-radius: var(--radius);
  background: color-mix(in srgb, var(--bad) 9%, transparent);
}

.problem .plain { display: grid; flex: 1; justify-content: start; gap: 0.1rem; text-align: start; }
.problem strong { color: var(--bad); }
.all-clear, .unchecked { display: flex; gap: 0.5rem; }
.all-clear :global(svg), .unchecked :global(svg) { flex: none; margin-top: 0.15rem; }
.all-clear :global(svg) { color: var(--good); }

details { margin: 0; padding: 0; border: 0; }
summary { display: flex; align-items: center; gap: 0.5rem; padding: 0.3rem 0; font-weight: 400; }
summary span { flex: 1; }
summary small { color: var(--muted-foreground); }
b, .strand-row { font-variant-numeric: tabular-nums; }

.strand-row {
  display: flex;
  justify-content: space-between;
  width: 100%;
  padding: 0.2rem 1.1rem 0.2rem 2.75rem;
  color: var(--muted-foreground);
}

.strand-row:hover { background: var(--accent); }

.total {
  display: flex;
  justify-content: space-between;
  margin-top: 0.4rem;
  padding: 0.5rem 1.1rem 0 0;
  border-top: 1px solid var(--border);
}
