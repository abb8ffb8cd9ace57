.leads { display: grid; grid-template-columns: 1fr 1fr; gap: 0.6rem; }
.lead { display: grid; gap: 0.3rem; padding: 0.6rem; border: 1px solid var(--border); border-radius: var(--radius); }
.lead h3 { font-size: 1rem; }
.result { display: grid; }
.result b { font-size: 1.5rem; line-height: 1.2; font-variant-numeric: tabular-nums; }
.result small { display: flex; align-items: center; gap: 0.2rem; }
.buttons { display: grid; grid-template-columns: 1fr 1fr; gap: 0.3rem; }
.buttons button { padding-inline: 0.25rem; }

.adjust { display: grid; grid-template-columns: 1fr 1fr 1.6fr 1fr 1fr; align-items: center; gap: 0.3rem; }
.adjust p { display: flex; grid-column: 1 / -1; align-items: baseline; justify-content: space-between; }
.adjust button { min-width: 0; padding-inline: 0; touch-action: manipulation; }
output { font-weight: 600; font-variant-numeric: tabular-nums; text-align: center; white-space: nowrap; }
#limits b { white-space: nowrap; }
