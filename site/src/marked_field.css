.marked-field { position: relative; flex: 1; min-width: 0; }

/* The three layers have to set their text alike, or the marks drift off their words. */
.marks, .ink, textarea {
  box-sizing: border-box;
  margin: 0;
  padding: 0.6rem 0.9rem;
  border: 0;
  font: 0.9rem/1.8rem var(--font-typed);
  font-variant-ligatures: none;
  letter-spacing: 0;
  white-space: pre-wrap;
  overflow-wrap: anywhere;
}

.marks, textarea { position: absolute; inset: 0; color: transparent; }
.ink { position: relative; min-height: 5rem; pointer-events: none; }

textarea {
  width: 100%;
  height: 100%;
  min-height: 0;
  max-height: none;
  field-sizing: fixed;
  overflow: hidden;
  resize: none;
  border-radius: 0 6px 6px 0;
  background: none;
  outline: none;
  box-shadow: none;
  caret-color: var(--foreground);
}

textarea::selection { color: transparent; background: color-mix(in srgb, var(--asked) 30%, transparent); }

/* A stroke stands in for bold, which is wider in some fonts. */
.ink-heading { -webkit-text-stroke: 0.6px; }
.ink-note { color: var(--muted-foreground); }
.ink-request { color: var(--asked); }

mark { color: transparent; }

/* A phone zooms in on a field whose text is any smaller. */
@media (pointer: coarse) {
  .marks, .ink, textarea { font-size: 16px; }
}
