nav { display: flex; flex-wrap: wrap; gap: 0.15rem; max-width: 100%; padding: 3px; }
nav button { flex: none; }
nav button[aria-pressed="true"] { background: var(--primary); color: var(--primary-foreground); }

header { display: grid; grid-template-columns: 1fr auto; align-items: center; }
h2 { margin: 0; font-family: var(--font-heading); font-size: 1.3rem; }
p { grid-column: 1 / -1; margin: 0; }
.figures { grid-column: 1 / -1; justify-self: start; margin-top: 0.5rem; }

@media (width < 30rem) {
  nav button { padding-inline: 0.45rem; }
}
