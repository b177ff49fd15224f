.profile { width: 100%; border-radius: var(--radius); background: var(--accent); }
.ground { fill: #c98d76; }
.post { stroke: #a66345; stroke-width: 2.5; }
.headroom { --tone: var(--good); fill: var(--tone); fill-opacity: 0.16; stroke: var(--tone); stroke-dasharray: 3 2; }
.headroom.short { --tone: var(--bad); }
text { fill: var(--muted-foreground); font-size: 10px; font-weight: 600; text-anchor: middle; }
