.stopwatch { display: grid; gap: .5rem; justify-items: center; text-align: center }
.stopwatch > * { margin: 0 }
[role=timer] { font-size: 4.5rem; font-weight: 600; line-height: 1.1; font-variant-numeric: tabular-nums }

/* This is pressed in mid-talk, without a good look. */
.primary { width: 100%; height: auto; min-height: 4rem; margin-top: 1rem; font-size: 1.1rem; white-space: normal; overflow-wrap: anywhere }
