.ledger { display: grid; grid-template-columns: minmax(0, 1fr); gap: 0.8rem; outline: none }

.records { font-size: 0.8rem }
.records :global(tr) { --row-background: var(--panel) }
.records :global(:is(th, td)) { height: auto; padding: 0.15rem 0.3rem; font-size: inherit }
.records :global(:is(th, td):first-child) { width: 45% }
.records :global(tbody tr:hover) { --row-background: var(--tile) }

.name { display: inline-flex; align-items: center; gap: 0.3rem; line-height: 1.15; vertical-align: middle; white-space: normal }
.name :global(svg) { flex: none; width: 1.4rem; height: 1.4rem }
.name small { color: var(--faded); font-size: inherit; white-space: nowrap }
.pinned { display: inline-flex; margin-inline-start: 0.2rem; color: var(--brass); vertical-align: top }
.pinned :global(svg) { width: 0.9rem; height: 0.9rem; fill: currentColor }
.loss { color: #ff9488 }

.drawer { display: grid; gap: 0.4rem }
ul { display: grid; gap: 0.6rem; margin: 0; padding: 0; list-style: none }
li { display: grid; grid-template-columns: 1fr auto auto; align-items: center; gap: 0 0.4rem; margin: 0; font-size: 0.85rem }
.figures { grid-area: 2 / 1 / auto / -1; padding-inline-start: 1.7rem; font-size: 0.8rem }

/* A phone has no room for the "Seen" column. */
@media (max-width: 27rem) {
  .records :global(:is(th, td):nth-child(2)) { display: none }
}
