@import "stet/look";

/* The build works out the page's colors from this blackboard green. */
@palette { color: #1f5f4f; gray: warm }

:root { --font-heading: Charter, "Bitstream Charter", "Iowan Old Style", Cambria, Georgia, serif }

/* Each color means the same thing on every screen. */
:root {
  --everyone: light-dark(#1f5f4f, #8fd1bd);
  --followed: color-mix(in srgb, var(--everyone) 14%, transparent);
  --specialists: light-dark(#2a5db8, #7aa9ff);
  --outsiders: light-dark(#c27400, #f5b042);
  --lost: light-dark(#c93756, #f0738c);
  --lost-hatch: repeating-linear-gradient(135deg, var(--lost) 0 5px, color-mix(in srgb, var(--lost) 75%, white) 5px 7px);
}
h1, h2, h3 { overflow-wrap: anywhere }
h2 { font: 600 1.3rem/1.25 var(--font-heading) }
.brand { font-family: var(--font-heading) }
.short-form { max-width: 28rem }

.sign-in { width: 100%; max-width: 24rem; margin-inline: auto }
.signed-out { visibility: hidden }
.sign-in-again { width: 26rem; border: 0; background: none; box-shadow: none }
.sign-in-again[open] { display: grid; gap: 1rem }
.sign-in-again > .row { order: -1 }
.sign-in-again::backdrop { background: var(--background) }
fieldset[name=code] { display: contents }

.rehearsal-number { margin: 0; color: var(--primary-text); font-size: .875rem; font-weight: 600 }
.section-number {
  display: inline-grid;
  place-items: center;
  flex: none;
  width: 1.6rem;
  height: 1.6rem;
  border-radius: 50%;
  background: var(--secondary);
  color: var(--foreground);
  font-size: .75rem;
  font-weight: 600;
}
.sections > li { align-items: center }
.sections > li > div { flex: 1; min-width: 0; overflow-wrap: anywhere }
.outline-form { max-width: 46rem }

/* A main column with a card beside it. On a phone they're stacked in the order of the markup. */
.with-aside { display: grid; grid-template-columns: minmax(0, 1fr); gap: 1.5rem 2.5rem; align-items: start }
@media (min-width: 56rem) {
  .with-aside { grid-template-columns: minmax(0, 1fr) 23rem }
  .with-aside > * { grid-area: 1 / 1 }
  .with-aside > aside { grid-area: 1 / 2 }
}
.with-aside aside > header { justify-content: space-between; margin: 0 }
:is(.ranking, .comparison) tr:has(.chosen) { --row-background: color-mix(in srgb, var(--lost) 8%, var(--card)) }
