.page { --gutter: max(1rem, 1.6vw, (100vw - 88rem) / 2); }
main { container-type: inline-size; padding: 0 var(--gutter); outline: none; }
.new-ticket { margin: 1.1rem 0; }

@media (width >= 60rem) {
  .page { display: flex; flex-wrap: wrap; }
  main { flex: 1 1 30rem; padding-right: 1.5rem; }
}

/* Otherwise the bench behind the cutting list would run on over more sheets. */
@media print {
  .page:has(:global(dialog)) :global(:is(article, aside, .new-ticket)) { display: none; }
}
