ol { margin: 0; padding: 0; list-style: none; user-select: none }

li {
  display: grid;
  grid-template-columns: auto minmax(0, 1fr) auto;
  align-items: center;
  gap: .4rem .75rem;
  padding-block: .75rem;
  border-top: 1px solid var(--border);
}
p { margin: 0; font-weight: 500; overflow-wrap: anywhere }
small { margin-inline-start: .5rem; font-weight: 400; white-space: nowrap }
label { font-size: .875rem; font-weight: 400; color: var(--muted-foreground); white-space: nowrap }

/* A finger that moves sideways marks minutes, and one that moves up or down scrolls. */
.minutes { grid-column: 2 / -1; display: flex; touch-action: pan-y }

.minutes button {
  flex: 1;
  min-width: 0;
  height: 2rem;
  padding: 0;
  border-inline-end: 2px solid var(--background);
  border-radius: 4px 6px 6px 4px / 4px;
  background: color-mix(in srgb, var(--ring) 16%, transparent);
  box-shadow: inset 0 0 0 1px color-mix(in srgb, var(--ring) 35%, transparent);
  cursor: pointer;
}
.minutes button[aria-pressed=true] { background: var(--lost-hatch); box-shadow: none }
@media (hover: hover) {
  .minutes button:hover { box-shadow: inset 0 0 0 2px var(--lost) }
}
