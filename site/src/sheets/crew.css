.layout { display: grid; grid-template-columns: minmax(0, 3fr) minmax(0, 2fr); align-items: start; gap: 1.5rem; }
.layout svg { width: 100%; }
.north { fill: var(--muted-foreground); font-size: 20px; text-anchor: end; }
.tag rect, .leader { fill: white; stroke: #7d3b22; stroke-width: 2; }
.tag text { fill: #3c1c10; font-size: 17px; font-weight: 700; text-anchor: middle; }
.chores ul, .store ul { margin: 0.4rem 0 0; }
.anchors :global(td), .strands :global(td) { height: auto; padding-block: 0.35rem; }
.lines { white-space: nowrap; }

@media screen {
  .alert { margin: -1rem 0 0; }
}

@media print {
  .layout { grid-template-columns: minmax(0, 1fr) max-content; font-size: 0.75rem; }
  .layout :global(th), .strands :global(th) { white-space: nowrap; }
  .strands { font-size: 0.75rem; }
  .store { break-inside: avoid; }
}

@media screen and (max-width: 60rem) {
  .layout { grid-template-columns: minmax(0, 1fr); }
}

@media screen and (max-width: 26rem) {
  .anchors :global(th), .anchors :global(td) { padding-inline: 0.15rem; }
}
