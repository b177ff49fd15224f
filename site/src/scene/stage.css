.stage { position: relative; min-height: 0; overflow: hidden; background: var(--sky); }

#courtyard {
  position: absolute;
  inset: 0;
  width: 100%;
  height: 100%;
  cursor: grab;
  touch-action: none;
  user-select: none;
}

#courtyard.placing, #courtyard.placing :global(:is(.strand-handle, .route-handle)) { cursor: crosshair; }

.view-buttons { position: absolute; inset: 0.75rem 0.75rem auto auto; display: flex; align-items: center; gap: 0.35rem; }
.view-buttons > :global(button) { background: var(--card); }
