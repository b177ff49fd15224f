.inspector { display: grid; grid-template-columns: minmax(0, 1fr); gap: 0.6rem; box-shadow: inset 3px 0 #0b7490; }
header { display: flex; align-items: center; }
.inspector header h2 { flex: 1; margin: 0; }
p { margin: 0; font-size: 0.8rem; }

.fields { display: grid; grid-auto-columns: minmax(0, 1fr); grid-auto-flow: column; gap: 0.5rem; }
.choice { gap: 0.15rem; margin: 0; font-size: 0.8rem; }
.choice select { width: 100%; min-width: 0; }
.sag { display: grid; grid-template-columns: 6rem minmax(0, 1fr); align-items: end; gap: 0.75rem; }
.sag > input { margin-bottom: 0.5rem; }
.stop { display: grid; grid-template-columns: 1fr 1fr auto auto; align-items: end; gap: 0.5rem; margin-top: 0.4rem; }
details { margin: 0; padding: 0; border: 0; }

.figures { display: grid; grid-template-columns: minmax(0, 1fr); gap: 0.2rem; margin: 0; }
.figures div { display: flex; justify-content: space-between; gap: 0.5rem; }
.figures dt { font-weight: 400; color: var(--muted-foreground); }
.figures dd { margin: 0; font-weight: 600; font-variant-numeric: tabular-nums; }
.figures .short dd { color: var(--bad); }
