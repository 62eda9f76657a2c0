.page { --gutter: max(1rem, 2vw, (100vw - 88rem) / 2); }
main { outline: none; container-type: inline-size; padding: 0 var(--gutter); }
.new-ticket { margin: 1.1rem 0; }
