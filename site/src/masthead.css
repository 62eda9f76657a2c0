.masthead {
  position: sticky;
  top: 0;
  z-index: 2;
  display: flex;
  align-items: center;
  justify-content: space-between;
  gap: 1rem;
  box-sizing: border-box;
  width: 100%;
  height: 3.75rem;
  padding: 0 var(--gutter) 4px;
  color: #f8ebc8;
  background:
    repeating-linear-gradient(90deg, #b98d55 0 7px, transparent 7px 12px) 0 calc(100% - 4px) / 100% 1px no-repeat,
    var(--hide);
}

hgroup { display: flex; flex-direction: row; align-items: baseline; gap: 0.9rem; white-space: nowrap; }
h1 { margin: 0; font-size: 1.55rem; }
hgroup p { margin: 0; color: #d9c19a; }

.tools { display: flex; gap: 0.25rem; white-space: nowrap; }

/* These are always in sight, so giving one the focus mustn't scroll the page. */
.tools button { scroll-margin-top: -5rem; scroll-margin-bottom: 5rem; }

@media (width < 60rem) {
  hgroup p, .tools span { display: none; }
  h1 { font-size: 1.2rem; }
  .tools { gap: 0; }
}
