.strands :global(td) { height: auto; padding-block: 0.35rem; }
.lines { white-space: nowrap; }

@media print {
  .strands { font-size: 0.75rem; }
  .strands :global(th) { white-space: nowrap; }
}
