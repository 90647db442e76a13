.section {
  display: grid;
  grid-template-columns: 2.25rem minmax(0, 1fr);
  gap: .1rem 0;
  justify-items: start;
  padding-block: .3rem;
  overflow-wrap: anywhere;
}
.section > * { grid-column: 2 }
.section .rank { grid-area: 1 / 1 / span 2; font: 600 1.5rem/1.1 var(--font-heading); color: var(--lost) }
.section button { font-weight: 600; text-align: start; white-space: normal }
.section small { font-weight: 400; line-height: 1.35 }
.section .reasons { color: var(--foreground) }

.specialists { --group: var(--specialists) }
.outsiders { --group: var(--outsiders) }

.cost { display: flex; align-items: center; gap: .6rem; min-width: 11rem }
.cost b { min-width: 2em; text-align: end }
.split { display: block; font-weight: 400; text-align: start; white-space: normal }
.track { flex: 1; display: flex; gap: 1px; height: .8rem }
.track span { min-width: 2px; border-radius: 2px; background: var(--group, var(--lost)) }

.key { display: flex; flex-wrap: wrap; justify-content: end; gap: 0 1rem; max-width: none; font-size: .8rem }
.key span::before {
  content: "";
  display: inline-block;
  width: .7rem;
  height: .7rem;
  margin-inline-end: .4rem;
  border-radius: 2px;
  background: var(--group);
}

.recoveries div { flex: 1; min-width: 0; overflow-wrap: anywhere }
