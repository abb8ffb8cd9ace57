.spoke { fill: var(--enamel); }
.web { fill: none; stroke: var(--enamel); stroke-width: 3.5; }
.rim { fill: none; stroke: #cdd5d6; stroke-width: 8; }
.tick { stroke: #263338; stroke-width: 0.3; }
.degrees { fill: #263338; font-size: 3.4px; font-weight: 600; text-anchor: middle; }
.scribe { stroke: var(--scribe); stroke-width: 0.9; }
.mark path { fill: #2c3f9e; }
.mark text { fill: white; font-size: 4.6px; font-weight: 700; text-anchor: middle; }
.pointer { fill: var(--brass); }

/* In the engine's viewBox the wheel is 96 across, its middle 55 from the right, its foot 8 up. */
.handle {
  position: absolute;
  bottom: 0;
  left: calc(100% - 5500% / var(--picture-width));
  width: calc(9600% / var(--picture-width));
  margin-bottom: calc(800% / var(--picture-width));
  aspect-ratio: 1;
  translate: -50% 0;
  border-radius: 50%;
  cursor: grab;
  touch-action: none;
}

.handle:hover, .held { box-shadow: 0 0 1.5rem #ffe9a840; }
.held { cursor: grabbing; }
