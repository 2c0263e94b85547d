.shop { display: grid; gap: 0.8rem }
section { display: grid; gap: 0.4rem }

.cuts { display: flex }
.cuts button { flex: 1; min-height: 1.8rem; text-transform: capitalize }

.shelf { display: grid; gap: 0.3rem }
.glass { grid-template-columns: repeat(3, 1fr) }
.mirrors { grid-template-columns: repeat(6, 1fr) }
.lamps { grid-template-columns: repeat(5, 1fr) }

.tile {
  position: relative;
  display: grid;
  justify-items: center;
  align-content: space-between;
  gap: 0.1rem;
  min-width: 0;
  padding: 0.45rem 0.1rem;
  overflow: hidden;
  border: 1px solid var(--seam);
  border-radius: 0.45rem;
  background: var(--tile);
  color: var(--cream);
  font-size: 0.74rem;
  line-height: 1.2;
  text-align: center;
}

.tile b { font-weight: 600 }
.tile small { color: var(--faded); font-size: 0.72rem }
.tile :global(svg) { width: 1.4rem; height: 1.4rem }
.price { font-size: 0.8rem; font-weight: 700 }

button.tile:enabled:hover { background: #43304f }
.for-sale:enabled { border-color: #b98a3a }
.for-sale:enabled .price { color: var(--brass) }
.for-sale:disabled { background: transparent; color: var(--faded); opacity: 1 }
.for-sale:disabled :global(svg) { opacity: 0.6 }
.saved-up { position: absolute; left: 0; bottom: 0; height: 2px; background: #b98a3a; transition: width 0.4s }

.tile[aria-pressed="true"], .lit { border-color: var(--brass); background: #54391a; color: #ffe9b0 }
.tile[aria-pressed="true"] small, .lit small { color: inherit }
.outshone { border-color: transparent; background: transparent; color: var(--faded) }

/* On a narrow tile the picture shrinks, to leave room for the name and the price. */
.glass .tile {
  grid-template: "icon name" "icon price" "facts facts" / min(2.4rem, 100% - 3.5rem) 1fr;
  justify-items: start;
  column-gap: 0.25rem;
  padding-inline: 0.35rem 0.1rem;
  font-size: 0.8rem;
  text-align: start;
}

.glass .tile :global(svg) { grid-area: icon; width: 100%; height: 2.4rem }
.glass b { grid-area: name; align-self: end }
.glass .price { grid-area: price; font-size: 0.9rem }
.glass small { grid-area: facts; padding-inline-start: 0.15rem }

.sundry .tile { display: flex; align-items: center; gap: 0.5rem; padding-inline: 0.6rem; font-size: 0.8rem }
.sundry .price { margin-inline-start: auto }

/* The counter is narrow on a small phone, and again just above 44rem, where style.css has it share
   the window with the ticket. There these shelves take two rows, so that no price is cut off. */
@media (max-width: 30rem), (44rem < width <= 48rem) {
  .mirrors, .lamps { grid-template-columns: repeat(3, 1fr) }
}
