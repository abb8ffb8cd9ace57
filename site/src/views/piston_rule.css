.blade { fill: #cdd5d6; }
.band { fill: #5d74c955; }
.tick { stroke: #263338; stroke-width: 0.6; }
text { fill: #263338; font-size: 9px; font-weight: 600; text-anchor: middle; }
.note { fill: #aebcf2; font-size: 7.5px; font-weight: 400; }
.scribe { stroke: var(--scribe); stroke-width: 1.2; }
.needle { fill: var(--brass); }

@media (width < 40rem) {
  text, .note { font-size: 12px; }
}
