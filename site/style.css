@import "stet/look";

@palette { color: #23684d; gray: warm }

:root {
  --font-heading: "Iowan Old Style", "Palatino Linotype", Palatino, Georgia, serif;
  --font-size: 15px;
  --radius: 8px;

  /* The stage is dark in either scheme, so the drawings on it have one set of colors. */
  --stage: #17262b;
  --chalk: #d5e0df;
  --brass: #e0bb5e;
  --enamel: #a8352e;
  --admission: #e8702a;
  --exhaust: #5fb2e0;
  --scribe: #e5379b;
  --shut: #2b3a40;
}

html, body { background: light-dark(#f4efe4, #121615); }

.page { max-width: 84rem; margin-inline: auto; padding: 0 1.25rem 3rem; }

.masthead { display: flex; flex-wrap: wrap; align-items: center; gap: 0.25rem; padding-block: 0.75rem; }
.masthead h1 { margin: 0; margin-inline-end: auto; font-size: 1.6rem; }

main { display: grid; grid-template-columns: minmax(0, 1fr) 25rem; gap: 1rem; align-items: start; }

.stage {
  overflow: hidden;
  border-radius: 12px;
  background: radial-gradient(ellipse at 50% 25%, #26404a, var(--stage) 70%);
  color: var(--chalk);
}

.stage-bar {
  display: flex;
  flex-wrap: wrap;
  align-items: center;
  justify-content: space-between;
  gap: 0.5rem 1rem;
  padding: 0.5rem 1rem;
  background: #0f1a1e;
}

.legend { display: flex; flex-wrap: wrap; gap: 0.25rem 1rem; margin: 0; padding: 0; list-style: none; font-size: 0.85rem; }
.legend li { margin: 0; }
.legend li::before {
  content: "";
  display: inline-block;
  width: 0.75em;
  height: 0.75em;
  margin-inline-end: 0.4em;
  border-radius: 2px;
  background: var(--swatch);
  box-shadow: 0 0 0 1px #8888;
}
.legend .admission { --swatch: var(--admission); }
.legend .exhaust { --swatch: var(--exhaust); }
.legend .shut { --swatch: var(--shut); }

.instrument { margin: 0; padding: 0.75rem 1rem; }
.instrument svg { display: block; width: 100%; user-select: none; }
.instrument figcaption {
  display: flex;
  flex-wrap: wrap;
  align-items: baseline;
  justify-content: space-between;
  gap: 0 1rem;
  margin: 0 0 0.4rem;
  color: inherit;
}
.instrument h3 { font-size: 1.05rem; }
.instrument b { color: var(--brass); font-size: 1.4rem; font-variant-numeric: tabular-nums; }

.desk { display: grid; gap: 0.75rem; }
.panel { display: grid; grid-template-columns: minmax(0, 1fr); gap: 0.75rem; padding: 1rem 1.25rem 1.25rem; border: 1px solid var(--border); border-radius: 12px; background: var(--card); }
.step { display: grid; gap: 0.85rem; }
.step p { margin: 0; }
dfn { font-weight: 600; }

.prompt {
  min-height: 4.2rem;
  padding: 0.6rem 0.8rem;
  border-radius: var(--radius);
  background: light-dark(#f8edcb, #352d15);
  font-weight: 500;
}

@media (width < 64rem) {
  .masthead nav { order: 1; width: 100%; }
}

@media (width < 54rem) {
  .page { padding-inline: 0.5rem; }
  .masthead h1 { font-size: 1.3rem; }
  main { grid-template-columns: minmax(0, 1fr); gap: 0.6rem; }
  .panel { padding-inline: 0.75rem; }
}

@media (width < 40rem) {
  .stage-bar { justify-content: center; padding-block: 0.3rem; }
  .stage.at-work .legend { display: none; }
  .instrument { padding: 0.3rem 0.5rem; }
  .instrument figcaption { margin: 0; }
}

/* On a phone, the engine stays in sight while its controls scroll under it. */
@media (width < 30rem) and (height > 42rem) {
  .stage.at-work { position: sticky; top: 0; z-index: 2; }
  html:has(.at-work) { scroll-padding-top: 24rem; }
}
