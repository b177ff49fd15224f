.days { display: grid; grid-template-columns: repeat(5, minmax(0, 1fr)); gap: 0; margin: 0; background: var(--card); }

.days :global([role="tab"]) {
  justify-content: start;
  gap: 0.75rem;
  height: auto;
  min-width: 0;
  padding: 0.55rem 1rem;
  border-radius: 0;
  text-align: start;
}

.days :global([aria-selected="true"]) { background: var(--accent); }
.thumbnail { flex: none; width: 4.25rem; height: 3.1rem; border: 1px solid var(--plaster); border-radius: 6px; background: var(--paving); }
.words { display: grid; min-width: 0; line-height: 1.25; }
.words small, .verdict { font-size: 0.75rem; font-weight: 400; color: var(--muted-foreground); }

.words strong {
  overflow: hidden;
  font: 600 1.05rem/1.25 var(--font-heading);
  color: var(--foreground);
  text-overflow: ellipsis;
}

.verdict.good { color: var(--good); }
.verdict.bad { font-weight: 600; color: var(--bad); }

@media (max-width: 60rem) {
  .days :global([role="tab"]) { justify-content: center; padding: 0.5rem 0.15rem; text-align: center; }
  .thumbnail { display: none; }
  .words strong { font-size: 0.85rem; }
}
