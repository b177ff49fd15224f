.day-steps { display: grid; align-content: start; gap: 0.35rem; }
.day-steps p { margin: 0; }

.step {
  display: flex;
  align-items: baseline;
  justify-content: space-between;
  flex-wrap: wrap;
  gap: 0 0.5rem;
  padding: 0.2rem 0.5rem;
  border-inline-start: 3px solid var(--tone);
  border-radius: 4px;
  background: color-mix(in srgb, var(--tone) 16%, transparent);
}

.step small, .step-idle { white-space: nowrap; }
.step-new { --tone: #f08c00; }
.step-stays, .step-resagged { --tone: #2f9e5b; }
.step-unlit { --tone: #7a6bb0; }
.step-reused { --tone: #1c8fb3; }
.step-taken_down { --tone: #9a8f88; background: none; color: var(--muted-foreground); }
.step-idle { --tone: transparent; color: var(--muted-foreground); }

.kit { display: flex; flex-wrap: wrap; align-items: end; gap: 1rem; }
.kit > div { flex: 1 1 20rem; }
.kit ul { display: grid; gap: 0.25rem; margin: 0.4rem 0 0; padding: 0; list-style: none; }
.kit :global(.field) { width: 11rem; }
