.stack { outline: none; overflow-wrap: anywhere; }
input, b { font-family: var(--font-typed); }
.taught li { gap: 0.2rem; padding-block: 0.35rem; }
.taught div { flex: 1; min-width: 0; }
