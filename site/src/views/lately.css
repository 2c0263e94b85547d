.lately { display: flex; align-items: center; gap: 0.7rem; width: min(100%, 27rem) }
h2 { color: var(--faded); font: inherit; letter-spacing: 0; white-space: nowrap }

ol { flex: 1; display: grid; grid-template-columns: repeat(12, minmax(0, 1fr)); gap: 3px; margin: 0; padding: 0; list-style: none }
li { display: grid; align-self: start; gap: 3px; margin: 0 }
li :global(svg), .blank { aspect-ratio: 1; border-radius: 50%; box-shadow: 0 0 0 1px var(--seam) }
.repeated :global(svg) { box-shadow: 0 0 0 2px var(--cream) }
small { justify-self: center; color: var(--cream); font-size: 0.75rem; line-height: 1; white-space: nowrap }

/* An empty place leaves room for a number, so that the first peep doesn't move the page. */
.blank { margin-bottom: calc(3px + 0.75rem) }
