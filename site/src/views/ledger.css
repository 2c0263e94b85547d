.ledger { display: grid; grid-template-columns: minmax(0, 1fr); gap: 0.8rem; outline: none }

.records { font-size: 0.8rem }
.records :global(tr) { --row-background: var(--panel) }
.records :global(:is(th, td)) { height: auto; padding: 0.15rem; font-size: inherit }
.records :global(tbody tr:hover) { --row-background: var(--tile) }

/* The columns don't follow their figures, or a peep could wrap a name and move the rows below it. */
.records :global(table) { table-layout: fixed; min-width: 22.4em; font-size: inherit }
.records :global(th:has([data-column="seen"])) { width: 3.6em }
.records :global(th:has([data-column="mud"])) { width: 3.2em }
.records :global(th:has([data-column="adds"])) { width: 4.3em }
.records :global(th:has([data-column="earned"])) { width: 5.5em }
.records :global(th button) { gap: 0; margin: 0; padding: 0 }
.records :global(th svg) { width: 0.7rem }

/* The buttons that set a shard aside come last, and their heading has nothing to name it by. */
.records :global(:is(th, td):last-child) { width: 2.4rem; padding-inline: 0 }

.name { display: inline-flex; align-items: center; gap: 0.3rem; line-height: 1.15; vertical-align: middle; white-space: normal }
.name :global(svg) { flex: none; width: 1.4rem; height: 1.4rem }
.name small { color: var(--faded); font-size: inherit; white-space: nowrap }
.pinned { display: inline-flex; margin-inline-start: 0.2rem; color: var(--brass); vertical-align: top }
.pinned :global(svg) { width: 0.9rem; height: 0.9rem; fill: currentColor }
.loss { color: #ff9488 }

.drawer { display: grid; gap: 0.4rem }
ul { display: grid; gap: 0.6rem; margin: 0; padding: 0; list-style: none }
li { display: grid; grid-template-columns: 1fr auto auto; align-items: center; gap: 0 0.4rem; margin: 0; font-size: 0.85rem }
.figures { grid-area: 2 / 1 / auto / -1; padding-inline-start: 1.7rem; font-size: 0.8rem }

/* A phone has no room for the "Seen" column. */
@media (max-width: 27rem) {
  .records :global(:is(th:has([data-column="seen"]), td.seen)) { display: none }
}

/* On the smallest, the table would be wider than the counter unless its text shrank. */
@media (max-width: 22rem) {
  .records { font-size: 0.75rem }
}
