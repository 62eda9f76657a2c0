.fixes { display: grid; gap: 0.3rem; }

.fix {
  display: flex;
  align-items: center;
  justify-content: space-between;
  gap: 0.5rem;
  padding: 0.25rem 0.4rem 0.3rem 0.7rem;
  border: 1px solid var(--border);
  border-radius: var(--radius);
  background: var(--card);
}

button { flex: none; }
small { color: var(--muted-foreground); font-size: 0.78rem; }
p { margin: 0; font: 0.78rem/1.35 var(--font-typed); }
i { color: var(--muted-foreground); font-family: var(--font-sans); }
del { color: var(--lost); }
ins { border-radius: 2px; color: var(--ready); background: var(--success-soft); font-weight: 700; text-decoration: none; }
