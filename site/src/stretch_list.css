.tally { font-weight: 500 }
ul { display: grid; gap: .75rem; margin: 0; padding: 0; list-style: none }
ul:empty { display: none }

li {
  display: grid;
  grid-template-columns: minmax(0, 1fr) auto;
  gap: .4rem;
  align-items: start;
  padding-inline-start: .75rem;
  border-inline-start: 3px solid var(--lost);
  overflow-wrap: anywhere;
}
li small { display: block }
select { grid-column: 1 / -1; width: 100% }
