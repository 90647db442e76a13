.section { display: grid; gap: .1rem; justify-items: start; padding-block: .3rem; overflow-wrap: anywhere }
.section button { font-weight: 600; text-align: start; white-space: normal }
.section small { font-weight: 400 }

.cost { display: flex; align-items: center; gap: .6rem; min-width: 11rem }
.cost b { min-width: 2em; text-align: end }
.track { flex: 1; display: flex; gap: 1px; height: .8rem }
.track span { min-width: 2px; border-radius: 2px; background: var(--lost) }
.track .specialists { background: var(--specialists) }
.track .outsiders { background: var(--outsiders) }

.recoveries div { flex: 1; min-width: 0; overflow-wrap: anywhere }
