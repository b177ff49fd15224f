.plinth-side { fill: var(--stone-shade); }
.plinth { fill: var(--plaster); }
.paving { fill: var(--paving); }
.joint { fill: none; stroke: var(--joint); stroke-width: 2.5; }
.inlay { fill: var(--joint); }

.mandana { fill: none; stroke: var(--joint); stroke-width: 6; }
.mandana .dotted { stroke-dasharray: 0 22; stroke-linecap: round; stroke-width: 10; }

.plaster { fill: var(--plaster); }
.wall-east .plaster, .wall-west .plaster { fill: var(--plaster-side); }
.gatehouse, .dome { fill: var(--gatehouse); }
.ledge { fill: var(--trim); }
.shade { fill: var(--stone-shade); opacity: 0.5; }
.trim { fill: none; stroke: var(--trim); stroke-width: 3; opacity: 0.8; }
.recess, .window, .gateway { stroke: var(--trim); stroke-width: 7; stroke-linejoin: round; }
.recess { fill: var(--recess); }
.window { fill: var(--window); }
.gateway { fill: var(--gateway); }
.door { fill: var(--door); }
.finial { stroke: #d9a53a; stroke-width: 7; stroke-linecap: round; }
