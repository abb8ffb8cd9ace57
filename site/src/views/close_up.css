svg { border-radius: 6px; }
.tick { stroke: white; stroke-width: 0.06; }
text { fill: white; font-size: 0.8px; text-anchor: middle; }
.gauge { fill: #fff5; stroke: #1a1206; stroke-width: 0.07; }
.gap { fill: #1a1206; font-size: 1.2px; font-weight: 700; }

@media (width < 40rem) {
  text { font-size: 1.3px; }
  .gap { font-size: 1.7px; }
}
