.help { width: 36rem; }
h2 { outline: none; }
