.travelers { stroke-linecap: round; stroke-linejoin: round; }
.shadow { fill: rgb(40 10 10 / 0.22); }
.coat { fill: #fffdf8; stroke: #6b5141; stroke-width: 4; }
.tail { fill: #d9ccbb; stroke: #9c8674; stroke-width: 2; }
.leg { fill: none; stroke: #fffdf8; stroke-width: 14; transform-box: fill-box; transform-origin: top; }
.leg.far { stroke: #d9ccbb; }
.cloth { fill: #c2183f; stroke: #f0bf4c; stroke-width: 6; }
.tack, .staff { fill: none; stroke: #c8922a; stroke-width: 5; }
.fringe { fill: none; stroke: #ffb020; stroke-width: 12; stroke-dasharray: 0 13; }
.plume, .turban { fill: #f2552c; }
.sherwani { fill: #f7dc94; stroke: #b98a2e; stroke-width: 2.5; }
.sleeve { fill: none; stroke: #e6bf62; stroke-width: 11; }
.trousers { fill: none; stroke: #fff4dc; stroke-width: 13; }
.dress { stroke: #e0ac3c; stroke-width: 3; }
.skin { fill: #b87a4e; }

@media (prefers-reduced-motion: no-preference) {
  .walking .leg { animation: stride 0.35s ease-in-out infinite alternate; }
  .walking .late { animation-direction: alternate-reverse; }
}

@keyframes stride {
  from { transform: rotate(-13deg); }
  to { transform: rotate(13deg); }
}
