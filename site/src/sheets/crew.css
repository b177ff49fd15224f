.layout { display: grid; grid-template-columns: minmax(0, 3fr) minmax(0, 2fr); align-items: start; gap: 1.5rem; }
.chores ul { margin: 0.4rem 0 0; }
.strands :global(td) { height: auto; padding-block: 0.35rem; }
.lines { white-space: nowrap; }

@media screen {
  .alert { margin: -1rem 0 0; }
}

@media print {
  .layout { grid-template-columns: minmax(0, 1fr) max-content; font-size: 0.75rem; }
  .layout :global(th), .strands :global(th) { white-space: nowrap; }
  .strands { font-size: 0.75rem; }
}

@media screen and (max-width: 60rem) {
  .layout { grid-template-columns: minmax(0, 1fr); }
}
