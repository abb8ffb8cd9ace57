h2 { margin: 0; outline: none; font-family: var(--font-heading); font-size: 1.3rem; }
h3 { margin: 0; padding-top: 0.6rem; border-top: 1px solid var(--border); font-size: 1rem; }
p { margin: 0; }

dl { display: grid; grid-template-columns: 1fr auto; align-items: baseline; gap: 0.4rem 1rem; margin: 0; }
dd { margin: 0; font-size: 1.1rem; font-weight: 600; font-variant-numeric: tabular-nums; text-align: end; }
