p { margin: 0; }
.route { display: flex; align-items: center; gap: 0.5rem; padding: 0.15rem 0; }
.route .plain { display: grid; flex: 1; justify-content: start; text-align: start; }
.route small { color: var(--muted-foreground); }
.halted { color: var(--bad); }
.arrived { color: var(--good); }
