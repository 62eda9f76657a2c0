.profile { display: flex; align-items: center; gap: 0 0.5rem; margin: 0; }
svg { flex: none; width: clamp(5.5rem, 22cqw - 6.6rem, 7.5rem); }
text { fill: var(--muted-foreground); font: 700 16px var(--font-heading); text-anchor: end; }

.upper { fill: light-dark(#b9783f, #a96c38); stroke: #5d3519; stroke-linejoin: round; }
.seam { fill: none; stroke: #5d3519; stroke-width: 0.8; }
.laces { stroke: #f8ebc8; stroke-width: 1.6; stroke-linecap: round; }
.welt { fill: none; stroke: light-dark(#5d3519, #7a4a25); stroke-width: 3; stroke-linecap: round; }
.tread { fill: light-dark(#37302b, #8b8179); }
.build-up { fill: light-dark(#4b9fd5, #86c5ee); }
.intended { fill: none; stroke: var(--foreground); stroke-width: 1.1; stroke-dasharray: 3 2; }
.ground { stroke: var(--muted-foreground); }

dl {
  display: grid;
  grid-template-columns: auto 1fr;
  align-items: baseline;
  gap: 0.1rem 0.45rem;
  margin: 0;
  font-size: 0.82rem;
  font-variant-numeric: tabular-nums;
}

dt { color: var(--muted-foreground); font-weight: 400; }
dt, dd { margin: 0; }
small { display: block; color: var(--asked); font-size: 0.75rem; line-height: 1.1; }
.astray { color: var(--lost); }

@container (width < 54rem) {
  svg { width: 7rem; }
}

@container (width < 32rem) or (46rem <= width < 54rem) {
  .profile { flex-direction: column; align-items: start; }
}
