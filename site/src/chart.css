.chart { display: grid; grid-template-columns: auto minmax(0, 1fr); column-gap: .5rem }

.everyone { --group: var(--everyone) }
.specialists { --group: var(--specialists) }
.outsiders { --group: var(--outsiders) }

.legend { grid-column: 1 / -1; display: flex; flex-wrap: wrap; gap: .25rem 1.5rem; margin-bottom: 1.1rem }
.legend p { flex: 1 1 12rem; min-width: 0; max-width: none; margin: 0; overflow: hidden; text-overflow: ellipsis; white-space: nowrap }
.legend ul { display: flex; flex-wrap: wrap; gap: .25rem 1rem; margin: 0; padding: 0; list-style: none }
.legend li { display: flex; align-items: center; gap: .4rem; margin: 0; white-space: nowrap }
.legend li::before { content: ""; width: 1.3rem; border-top: 3px solid var(--group) }
.legend .outsiders::before { border-top-style: dashed }
.legend .everyone::before { height: .8rem; border-top-width: 2px; background: var(--followed) }
.legend b { min-width: 2.4em; font-variant-numeric: tabular-nums }

.scale {
  display: flex;
  flex-direction: column;
  justify-content: space-between;
  margin-block: -.5em;
  color: var(--muted-foreground);
  font-size: .75rem;
  line-height: 1;
  text-align: end;
}

.plot { position: relative; height: var(--plot-height, clamp(13rem, 24vw, 19rem)); touch-action: pan-y }
.plot:has(:focus-visible) { outline: 2px solid var(--ring); outline-offset: 4px }
.plot input { position: absolute; inset: 0; width: 100%; height: 100%; opacity: 0; pointer-events: none }
svg { display: block; width: 100%; height: 100%; overflow: visible }
path { vector-effect: non-scaling-stroke }
.followed { fill: var(--followed) }
.tint { fill: var(--lost); opacity: .1 }
.charged { fill: var(--lost); opacity: .38 }
.rule { stroke: var(--foreground); opacity: .1; shape-rendering: crispEdges }
.cursor { fill: var(--foreground); opacity: .1 }
.curve { fill: none; stroke: var(--group); stroke-width: 2.5; stroke-linejoin: round }
.curve.everyone { stroke-width: 1.5 }
.curve.outsiders { stroke-dasharray: 7 4 }

/* Each section is as wide as its part of the plot, and drops the words that don't fit. */
.axis { grid-area: 3 / 2; position: relative; isolation: isolate; display: flex; margin-top: .5rem }
.axis > div { flex-basis: 0; min-width: 0; container: section / inline-size }
.axis button {
  display: block;
  width: calc(100% - 2px);
  height: 3rem;
  margin-inline: 1px;
  padding: .3rem .4rem;
  border-radius: 4px;
  background: var(--secondary);
  font-size: .75rem;
  line-height: 1.2rem;
  text-align: start;
}
.axis button:hover { background: var(--accent) }
.axis button[aria-pressed=true] { background: color-mix(in srgb, var(--lost) 30%, transparent) }
.axis .title { display: block; overflow: hidden; text-overflow: ellipsis; white-space: nowrap }
.axis small { color: var(--muted-foreground); font-size: .75rem }
.axis > small { position: absolute; inset: auto 0 0 auto }
.unit { grid-area: 3 / 1; align-self: end; color: var(--muted-foreground); font-size: .75rem; text-align: end }
@container section (max-width: 3.2rem) {
  .axis .title { display: none }
  .axis button { display: flex; justify-content: center; align-items: center; padding-inline: 0; text-align: center }
}
@media (max-width: 40rem) {
  .axis button { display: flex; justify-content: center; align-items: center; height: 2rem; padding-inline: 0; text-align: center }
  .axis .title { display: none }
}

/* A label may spill over narrow neighbors that have dropped theirs, and then needs space round it. */
.room { position: relative; z-index: 1; display: block; flex: none; max-width: 2rem; container: room / inline-size; white-space: nowrap; pointer-events: none }
@container room (max-width: .9rem) { .axis b { visibility: hidden } }
@container room (max-width: 1.3rem) { .axis small { visibility: hidden } }
@container section (max-width: .9rem) { @container room (max-width: 1.4rem) { .axis b { visibility: hidden } } }
@container section (max-width: 1.3rem) { @container room (max-width: 1.55rem) { .axis small { visibility: hidden } } }
