p { margin: 0; }
.route { display: flex; align-items: center; gap: 0.5rem; padding: 0.15rem 0; }
.route .plain { display: grid; flex: 1; justify-content: start; text-align: start; }
.route small { color: var(--muted-foreground); }
.halted, .route .nowhere { color: var(--bad); }
.arrived { color: var(--good); }

.day-settings { display: grid; gap: 0.5rem; }
.day-settings .row { flex-wrap: nowrap; gap: 0.6rem; }
.day-settings .row > input { flex: 1; min-width: 0; }
.day-settings label { white-space: nowrap; }
