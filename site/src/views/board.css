h2 { margin: 0; outline: none; font-family: var(--font-heading); font-size: 1.3rem; }
p { margin: 0; }
form { max-width: none; }

.fields { display: grid; grid-template-columns: repeat(2, minmax(0, 1fr)); gap: 0.85rem 1rem; }
.field { display: grid; gap: 0.25rem; align-content: start; }
input { width: 100%; font-variant-numeric: tabular-nums; }
