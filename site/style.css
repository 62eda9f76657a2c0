@import "stet/look";

@palette { color: #8a4b22; gray: warm }

:root {
  --radius: 6px;
  --font-heading: "Iowan Old Style", "Palatino Linotype", Georgia, serif;
  --font-typed: ui-monospace, Menlo, Consolas, "Liberation Mono", monospace;

  --background: light-dark(#fcf9f3, #1b1714);
  --manila: light-dark(#f8ebc8, #322a1e);
  --stitch: light-dark(#d3c0a0, #54473a);
  --hide: #3a2416;

  --ready: light-dark(#23693c, #7fd39a);
  --asked: light-dark(#155e8c, #86c5ee);
  --lost: light-dark(#b3202c, #ff8d8d);
  --unread: light-dark(#545a66, #b9c0cc);
}

/* Whatever is scrolled to, or gets the focus, stays clear of the masthead. */
html { scroll-padding-top: 4rem; }

.underlined {
  padding: 0.15em 0;
  border-radius: 2px;
  background: color-mix(in srgb, var(--kind) var(--kind-tint, 13%), transparent);
  text-decoration: underline var(--kind-line) var(--kind) var(--kind-weight, 2px);
  text-decoration-skip-ink: none;
  text-underline-offset: 0.3em;
}

/* Each kind of mark has a line of its own as well as a colour. */
.kind-build_up { --kind: var(--lost); --kind-line: double; --kind-weight: 1.5px; }
.kind-bare { --kind: light-dark(#0b6b6b, #6fd6d0); --kind-line: dashed; }
.kind-uneven { --kind: light-dark(#b45600, #ffb057); --kind-line: solid; }
.kind-tipped { --kind: light-dark(#7a3bb5, #cfa4ff); --kind-line: wavy; --kind-weight: 1.5px; }
.kind-unread { --kind: var(--unread); --kind-line: dotted; --kind-weight: 3px; }
.kind-missing { --kind: var(--muted-foreground); --kind-line: solid; --kind-weight: 1px; --kind-tint: 0%; }

.verdict-passes { --verdict: var(--ready); }
.verdict-faulty { --verdict: var(--lost); }
.verdict-unread, .verdict-queried { --verdict: var(--unread); }
.verdict-no_work { --verdict: var(--muted-foreground); }
