figure { margin: 1.75rem 0 2.25rem; scroll-margin-top: 4.5rem }
figcaption { color: var(--foreground); font-size: inherit; text-align: start; overflow-wrap: anywhere }

.swatch {
  display: inline-block;
  width: .85em;
  height: .85em;
  margin-inline-end: .5em;
  border-radius: 2px;
  background: color-mix(in srgb, var(--lost) 45%, transparent);
  vertical-align: -.05em;
}
h2 { margin: 0 }
