.engine { position: relative; }
svg { display: block; width: 100%; user-select: none; }

.plinth { fill: #8a5a36; }
.painted { fill: #2f6b52; stroke: #163a2c; stroke-width: 0.4; }
.lining { fill: none; stroke: #d9b65c; stroke-width: 0.3; opacity: 0.8; }
.steel { fill: url(#steel); }
.brass { fill: url(#brass); }
.copper { fill: #d4875a; }
.joint { stroke: #1a2529; stroke-width: 0.35; }
.groove { stroke: #55646a; stroke-width: 0.6; }
.grub-screw { fill: #4a2a18; }
.crank { fill: #46555b; stroke: #1a2529; stroke-width: 0.4; }

.rod-edge, .connecting-rod, .yoke-frame, .pipe, .pipe-bore { fill: none; stroke-linecap: round; }
.rod-edge { stroke: #1a2529; stroke-width: 4.4; }
.connecting-rod { stroke: #d5dddf; stroke-width: 3.6; }
.yoke-frame { stroke: var(--brass); stroke-width: 2.4; }
.pipe { stroke: #b06c45; stroke-width: 4.6; stroke-linecap: butt; }
.pipe-bore { stroke: var(--admission); stroke-width: 2.4; }

/* A long engine is drawn smaller, but its labels keep their size on the screen. */
.engine { --label-scale: max(1, var(--picture-width) / 250); }
.labels { fill: var(--chalk); font-size: calc(3.8px * var(--label-scale)); text-anchor: middle; }
.labels path { stroke: var(--chalk); stroke-width: 0.25; opacity: 0.7; }
.labels .arrow { fill: none; stroke-width: 0.6; stroke-linecap: round; }

@media (width < 40rem) {
  .labels { font-size: calc(6px * var(--label-scale)); }
}
