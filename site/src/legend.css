.legend { display: grid; gap: 0.5rem; font-size: 0.82rem; line-height: 1.35; }
p, dl, dt, dd, ul { margin: 0; }
h2 { margin: 0.4rem 0 0; font-size: 1.05rem; }

.example { padding: 0.35rem 0.5rem; border-radius: 4px; background: var(--manila); font-family: var(--font-typed); }
.request { color: var(--asked); }

dl { display: grid; grid-template-columns: 3.3rem 1fr; align-items: baseline; gap: 0.2rem 0.5rem; }
dt { color: var(--foreground); font: 700 0.82rem var(--font-typed); }
ul { display: grid; gap: 0.55rem; padding: 0 0 0.3rem; list-style: none; }
