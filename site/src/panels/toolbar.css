.toolbar, .settings, .materials, .hint { display: flex; align-items: center; }

.toolbar {
  flex-wrap: wrap;
  gap: 0.4rem 1rem;
  min-height: 3.25rem;
  padding: 0.4rem 0.75rem;
  border-bottom: 1px solid var(--border);
  background: var(--card);
}

.tools [aria-pressed="true"] { background: var(--primary); color: var(--primary-foreground); }
.settings { gap: 0.5rem; }
.settings select { width: auto; }
.settings :global(.field) { display: flex; align-items: center; gap: 0.5rem; white-space: nowrap; }
.settings :global(.input) { width: 5.5rem; }

.materials { min-width: 0; }
.materials :global(.swatch) { max-width: 100%; }
.materials button { flex: 0 1 2.5rem; min-width: 0; padding: 0.4rem 0; border: 2px solid transparent; border-radius: var(--radius); }
.materials button:hover { background: var(--accent); }
.materials [aria-pressed="true"] { border-color: var(--primary); background: var(--accent); }

.hint { gap: 0.75rem; min-height: 2.5rem; padding: 0.2rem 0.9rem; border-top: 1px solid var(--border); background: var(--card); }
.hint p { margin: 0; color: var(--muted-foreground); }

/* The settings keep their row when it's empty, so that the picture stays put as the tool changes. */
@media (max-width: 44rem) {
  .tools, .settings { flex-basis: 100%; min-width: 0; }
  .tools button { flex: 1; gap: 0.25rem; min-width: 0; padding-inline: 0.2rem; }
  .settings { min-height: 2.5rem; }
  .hint { min-height: 3.25rem; }
}
