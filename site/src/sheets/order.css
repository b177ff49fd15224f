.delivery { display: flex; flex-direction: column; gap: 0.6rem; border-top: 4px solid #ff9a1f; }
.delivery ul { display: grid; flex: 1; align-content: start; gap: 0.6rem; margin: 0; padding: 0; }
.delivery li { display: flex; gap: 0.5rem; line-height: 1.3; }
.delivery li b { font-size: 1.1rem; }
.delivery li small { color: var(--muted-foreground); }
.cost { margin: 0; padding-top: 0.5rem; border-top: 1px solid var(--border); text-align: end; }

.terms { display: grid; gap: 0.4rem; }
.terms strong { display: flex; align-items: center; gap: 0.5rem; }
