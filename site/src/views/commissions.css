.commissions { display: grid; gap: 0.6rem }
ol, ul { display: grid; margin: 0; padding: 0; list-style: none }
li { margin: 0 }
b { color: var(--brass); font-variant-numeric: lining-nums }

.offers { grid-template-columns: repeat(auto-fit, minmax(min(17rem, 100%), 1fr)); gap: 0.4rem }
.offer { display: grid; grid-template-columns: 2.8rem 1fr; gap: 0.25rem 0.6rem; padding: 0.5rem 0.6rem; border: 1px solid var(--seam); border-radius: 0.45rem; background: var(--tile) }
.emblem { grid-row: span 2; display: grid; align-content: center; gap: 3px; line-height: 1; text-align: center }
h4 { display: flex; justify-content: space-between; margin: 0; color: inherit; font: 600 1.05rem var(--font-heading) }

ul { grid-template-columns: 1fr 1fr; gap: 0.15rem 0.3rem }
ul li { display: flex; align-items: center; gap: 0.3rem; color: var(--faded); font-size: 0.8rem }
.tick { display: flex; flex: none; width: 0.95rem; height: 0.95rem; border: 1px solid #7a6583; border-radius: 50% }
.tick :global(svg) { width: 100%; height: 100%; padding: 1px; stroke-width: 3.5 }
ul .met { color: var(--cream) }
.met .tick { border-color: var(--brass); background: var(--brass); color: var(--night) }

.filled { grid-template-columns: repeat(auto-fill, minmax(5.4rem, 1fr)); gap: 0.7rem }
.filled :global(.thumbnail) { font-size: 0.8rem }
.complete { padding-block: 0.6rem; font: italic 1.15rem var(--font-heading); text-align: center }
