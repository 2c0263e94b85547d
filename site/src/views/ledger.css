.ledger { display: grid; grid-template-columns: minmax(0, 1fr); gap: 0.8rem; outline: none }

.records { font-size: 0.8rem }
.records :global(tr) { --row-background: var(--panel) }
.records :global(:is(th, td)) { height: auto; padding: 0.15rem 0.3rem; font-size: inherit }
.records :global(tbody tr:hover) { --row-background: var(--tile) }

.name { display: inline-flex; align-items: center; gap: 0.3rem; vertical-align: middle }
.name :global(svg) { flex: none; width: 1.4rem; height: 1.4rem }
.loss { color: #ff9488 }

.drawer { display: grid; gap: 0.4rem }
ul { display: grid; gap: 0.3rem; margin: 0; padding: 0; list-style: none }
li { display: flex; align-items: center; gap: 0.4rem; margin: 0; font-size: 0.85rem }
li .name { flex: 1 }

/* A phone has no room for the "Seen" column. */
@media (max-width: 27rem) {
  .records :global(:is(th, td):nth-child(2)) { display: none }
  .name { line-height: 1.15; white-space: normal }
}
