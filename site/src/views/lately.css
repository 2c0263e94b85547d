.lately { display: flex; align-items: center; gap: 0.7rem; width: min(100%, 27rem) }
h2 { color: var(--faded); font: inherit; letter-spacing: 0; white-space: nowrap }

ol { flex: 1; display: grid; grid-template-columns: repeat(12, 1fr); gap: 3px; margin: 0; padding: 0; list-style: none }
li { display: grid; aspect-ratio: 1; margin: 0; border-radius: 50%; box-shadow: 0 0 0 1px var(--seam) }
li.repeated { box-shadow: 0 0 0 2px var(--cream) }
