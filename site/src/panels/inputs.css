.field { min-width: 0; margin: 0; gap: 0.15rem; font-size: 0.8rem; font-weight: 500; }
.field input { width: 100%; min-width: 0; font-variant-numeric: tabular-nums; }
