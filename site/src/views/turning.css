.turning { display: flex; align-items: center; gap: 0.4rem; margin: 0; padding: 0; border: 0; }
button { min-width: 3.25rem; padding-inline: 0.5rem; touch-action: manipulation; }
p { display: grid; width: 4.5rem; margin: 0; line-height: 1.15; text-align: center; }
b { font-size: 1.25rem; font-variant-numeric: tabular-nums; }
