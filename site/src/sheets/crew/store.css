.store ul { margin: 0.4rem 0 0; }

@media print {
  .store { break-inside: avoid; }
}
