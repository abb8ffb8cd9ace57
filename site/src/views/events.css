.events { display: grid; grid-column: 1 / -1; grid-template-columns: 1fr 1.35fr 1fr; gap: 1rem; }
.panel { grid-template-rows: auto 1fr auto; }
h2 { margin: 0; font-size: 1.05rem; }
svg { width: 100%; max-width: 26rem; margin-inline: auto; }
text { fill: var(--muted-foreground); font-size: 13px; text-anchor: middle; }
.axis { stroke: var(--muted-foreground); stroke-dasharray: 3 3; }
.events :global(th), .events :global(td) { padding-inline: 0.4rem; }

.ring { fill: none; stroke: light-dark(#e3e0d8, #38444a); stroke-width: 22; }
.admission { stroke: var(--admission); }
.exhaust { stroke: var(--exhaust); }
.hand { stroke: var(--foreground); stroke-width: 3; stroke-linecap: round; }
.hub { fill: var(--foreground); }

.loop.head { color: light-dark(#1f6b4c, #6fcf9b); }
.loop.crank { color: light-dark(#8a3fa8, #d3a0ea); }
.loop polygon { fill: currentColor; fill-opacity: 0.14; stroke: currentColor; stroke-width: 2; }
.loop circle, .loop text { fill: currentColor; font-weight: 600; }

@media (width < 70rem) {
  .events { grid-template-columns: 1fr 1fr; }
  .panel:nth-child(2) { order: 1; grid-column: 1 / -1; }
}

@media (width < 40rem) {
  .events { grid-template-columns: minmax(0, 1fr); }
}
