.cutting { width: 46rem; max-width: calc(100vw - 2rem); }

/* The table pulls a badge to the left, which would put this one over the sheet's name. */
.badge { margin-inline: 0; }

@media print {
  .row { display: none; }
}
