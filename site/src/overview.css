.overview { display: grid; gap: 0.7rem; padding: 1.1rem 0; border-bottom: 1px dashed var(--stitch); }
.lead { flex: 1 1 20rem; }
h2 { margin: 0; font: 700 1.5rem var(--font-heading); }
p { margin: 0.15rem 0 0; }
nav { display: flex; flex-wrap: wrap; gap: 0.35rem; }

nav button {
  color: var(--verdict);
  background: color-mix(in srgb, var(--verdict) 11%, transparent);
  font-family: var(--font-typed);
}

@media (width >= 60rem) {
  .to-sidebar { display: none; }
}
