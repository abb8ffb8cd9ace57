.casting { fill: url(#cut-iron); }
.slide { fill: #f6df9a; stroke: #3b2c0c; stroke-width: 1px; vector-effect: non-scaling-stroke; }
.outlet { fill: #16384d; }

.admission { --air: var(--admission); }
.exhaust { --air: var(--exhaust); }
.shut { --air: var(--shut); }
.air { fill: var(--air); }
.passage { fill: none; stroke: var(--air); }
