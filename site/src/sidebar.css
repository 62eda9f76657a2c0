aside {
  box-sizing: border-box;
  margin: 1rem var(--gutter);
  padding: 0.25rem 1rem 1rem;
  border: 1px solid var(--border);
  border-radius: 10px;
  background: var(--card);
}

aside :global([role="tablist"]) { margin-bottom: 0.8rem; }

@media (width >= 60rem) {
  aside {
    position: sticky;
    top: 4.75rem;
    align-self: start;
    width: 19.5rem;
    max-height: calc(100dvh - 5.75rem);
    margin-left: 0;
    overflow-y: auto;
  }
}
