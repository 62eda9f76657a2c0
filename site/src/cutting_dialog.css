.cutting { width: 46rem; max-width: calc(100vw - 2rem); }

@media print {
  .row { display: none; }
}
