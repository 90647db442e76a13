.tally { margin: 0; font-weight: 600 }
ul { display: grid; gap: 1rem; margin: 0; padding: 0; list-style: none }
ul:empty { display: none }

li {
  display: grid;
  grid-template-columns: minmax(0, 1fr) auto;
  gap: .4rem;
  align-items: start;
  padding-inline-start: .75rem;
  border-inline-start: 3px solid var(--lost);
  overflow-wrap: anywhere;
}
li p { margin: 0 }
li small { display: block }
select { grid-column: 1 / -1; width: 100% }
