.layout { display: grid; grid-template-columns: minmax(0, 3fr) minmax(0, 2fr); align-items: start; gap: 1.5rem; }

@media screen {
  .alert { margin: -1rem 0 0; }
}

@media print {
  .layout { grid-template-columns: minmax(0, 1fr) max-content; font-size: 0.75rem; }
  .layout :global(th) { white-space: nowrap; }
}

@media screen and (max-width: 60rem) {
  .layout { grid-template-columns: minmax(0, 1fr); }
}
