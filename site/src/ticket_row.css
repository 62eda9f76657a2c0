.ticket-row {
  display: grid;
  grid-template-columns: minmax(0, 1fr) minmax(0, 1.15fr);
  gap: 0.75rem 1.5rem;
  padding: 1.1rem 0;
  border-bottom: 1px dashed var(--stitch);
  outline: none;
}

.tag { display: flex; align-self: start; filter: drop-shadow(0 1px 1.5px rgb(60 35 10 / 0.35)); }
.tag-body { flex: 1; min-width: 0; border-radius: 0 6px 6px 0; background: var(--manila); }

.tag-body:has(:global(textarea):focus) { outline: 2px solid var(--ring); outline-offset: -2px; }

/* The end of a luggage tag, with its eyelet. */
.stub {
  width: 2rem;
  border-right: 1px dashed var(--stitch);
  background:
    radial-gradient(circle at 55% 50%, var(--background) 4px, var(--verdict) 5px 8px, transparent 9px),
    var(--manila);
  clip-path: polygon(0 1.1rem, 1.1rem 0, 100% 0, 100% 100%, 1.1rem 100%, 0 calc(100% - 1.1rem));
}

footer { display: flex; min-height: 2.4rem; align-items: center; padding: 0 0.8rem 0.5rem 0.4rem; }

.stamp {
  margin-left: auto;
  padding: 0.05rem 0.5rem;
  border: 2px solid;
  border-radius: 4px;
  color: var(--verdict);
  font-size: 0.72rem;
  font-weight: 700;
  letter-spacing: 0.08em;
  text-transform: uppercase;
  rotate: -2deg;
}

.margin { display: grid; gap: 0.6rem; align-content: start; }
.profiles { display: grid; grid-template-columns: 1fr 1fr; gap: 0.75rem; }
.verdict-unread .profiles :global(svg),
.verdict-queried .profiles :global(svg) { filter: grayscale(1); opacity: 0.4; }
.aside { margin: 0; color: var(--muted-foreground); font-size: 0.82rem; }
.notes { display: grid; gap: 0.15rem; margin: 0; padding: 0; list-style: none; }

.notes li {
  padding-left: 0.6rem;
  border-left: 3px solid var(--kind, var(--verdict));
  overflow-wrap: anywhere;
}

.phrases-read { display: flex; flex-wrap: wrap; gap: 0.1rem 1rem; padding: 0; list-style: none; overflow-wrap: anywhere; }
.phrases-read b { font-family: var(--font-typed); }

@container (width < 46rem) {
  .ticket-row { grid-template-columns: minmax(0, 1fr); }
}
