.paste { width: 38rem; max-width: calc(100vw - 2rem); }
textarea { height: min(20rem, 40dvh); field-sizing: fixed; background: var(--manila); font-family: var(--font-typed); }
