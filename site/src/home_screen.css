section { border-top: 0; padding-top: 0 }
h2 { margin-bottom: .75rem }

.talk-cards {
  display: grid;
  grid-template-columns: repeat(auto-fill, minmax(min(19rem, 100%), 1fr));
  gap: 1rem;
  padding: 0;
  list-style: none;
}

/* The title's link covers the whole card, apart from its button. */
.card { position: relative; display: flex; flex-direction: column; gap: .4rem; margin: 0 }
.card:hover { border-color: var(--ring) }
.card a { color: inherit; text-decoration: none }
.card a::after { content: ""; position: absolute; inset: 0 }
.card .row { flex-wrap: nowrap }
.card .status { flex: 1; white-space: normal }
.card button { position: relative; flex: none }
.card h3 { margin: 0; font: 600 1.25rem/1.25 var(--font-heading) }
.card p { margin: 0; font-size: .875rem }

/* The talk's sections, drawn to scale. */
.strip { display: flex; gap: 2px; margin-top: auto; padding-block: .6rem .4rem }
.strip span { height: 6px; border-radius: 2px; background: color-mix(in srgb, var(--ring) 35%, transparent) }
