.marks { display: grid; gap: 0.4rem; margin: 0; padding: 0; list-style: none; }
.marks li { display: flex; align-items: center; gap: 0.4rem; margin: 0; color: var(--muted-foreground); }
.marks .found { color: var(--primary-text); }
