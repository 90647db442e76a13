.heading-fields { display: grid; grid-template-columns: 1fr 11rem; gap: 1rem }
fieldset { display: grid; gap: .75rem; min-width: 0; margin-block: .5rem }
legend { font: 600 1.3rem var(--font-heading) }
fieldset p { margin: 0 }

/* The focus lands here when the stopwatch closes. */
fieldset:focus-visible { border-radius: 2px; outline-width: 1px; outline-offset: .625rem }

.section-fields {
  flex: 1;
  display: grid;
  grid-template-columns: auto minmax(0, 1fr) 5.5rem auto;
  align-items: start;
  gap: .5rem;
  min-width: 0;
}
.section-fields input { width: 100%; min-width: 0 }
.section-fields > :global(.section-number) { margin-top: .2rem }
.hint { grid-column: 2 / -1; margin-top: -.25rem }
.unit { padding-inline-end: .35rem; color: var(--muted-foreground) }
.row > :global(.field-error) { flex-basis: 100%; color: var(--destructive); text-align: end }

@media (max-width: 40rem) {
  .heading-fields { grid-template-columns: 1fr }
  .section-fields { grid-template-columns: minmax(0, 1fr) 5.5rem auto; gap: .25rem }
  .section-fields > :global(.section-number) { display: none }
  .hint { grid-column: 1 / -1; margin-top: 0 }
}
