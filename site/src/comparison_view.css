/* The plots are low, so that both can be seen at once. */
#charts { --plot-height: clamp(7rem, 18vh, 12rem); margin-bottom: 2.25rem; scroll-margin-top: 4.5rem }
figure { --gap: .6rem; margin: 0 }
figcaption { margin: 0; color: var(--foreground); font-size: inherit; text-align: start; overflow-wrap: anywhere }
hgroup { display: flex; flex-wrap: wrap; align-items: baseline; gap: 0 1rem }
h2 { margin: 0 }
