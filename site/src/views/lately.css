ol { display: grid; grid-template-columns: repeat(12, 1fr); gap: 3px; margin: 0; padding: 0; list-style: none }
li { display: grid; aspect-ratio: 1; margin: 0; border-radius: 50%; box-shadow: 0 0 0 1px var(--seam) }
li.repeated { box-shadow: 0 0 0 2px var(--cream) }
