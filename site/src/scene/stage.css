.stage { position: relative; min-height: 0; overflow: hidden; background: var(--sky); }
#courtyard { position: absolute; inset: 0; width: 100%; height: 100%; }
