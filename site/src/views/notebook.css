h2 { margin: 0; font-size: 1.05rem; }
p { margin: 0; }
details p { margin-top: 0.5rem; }
b { white-space: nowrap; }
.notebook :global(th), .notebook :global(td) { padding-inline: 0.4rem; }
