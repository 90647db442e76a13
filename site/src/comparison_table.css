.costs { max-width: 46rem }
h2, .costs > p { margin: 0 }
.plain { text-align: start; white-space: normal; overflow-wrap: anywhere }

/* All four columns fit on a phone, where cards would keep the costs from being read down. */
.costs :global(table) { min-width: 0 !important }
@media (max-width: 40rem) {
  .costs :global(table) { table-layout: auto !important }
  .costs :global(:is(th, td):not(:first-child)) { padding-inline-start: .15rem }
  .costs :global(:is(th, td):first-child) { width: 100%; min-width: 0 }
}
