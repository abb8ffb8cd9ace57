svg { cursor: ew-resize; touch-action: pan-y; }
text { fill: var(--chalk); font-size: 14px; }
.axis { text-anchor: middle; }
.grid { stroke: #ffffff1f; }
.dead-center { stroke: #ffffff70; }
.cursor { stroke: var(--brass); stroke-width: 2; }

.open { opacity: 0.9; }
.admission { fill: var(--admission); }
.exhaust { fill: var(--exhaust); }
.ideal, .speed { vector-effect: non-scaling-stroke; }
.ideal { fill: none; stroke: white; stroke-dasharray: 4 3; opacity: 0.8; }
.speed { fill: #6fcf9b30; stroke: #6fcf9b; }

@media (width < 40rem) {
  text { font-size: 13px; }
  #chart-reading { min-height: 2lh; }
  svg { margin-block: 0.5rem; }
}
