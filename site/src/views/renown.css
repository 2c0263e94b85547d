.renown { display: grid; grid-template-columns: auto 1fr; align-items: center; gap: 0.1rem 0.5rem; line-height: 1.15 }
.renown :global(svg) { grid-row: span 3; width: 2rem; height: 2rem; color: var(--brass) }
.renown .rosette { grid-area: 1 / 3 / span 3; width: 2.3rem; height: 2.5rem }
.renown b { font: 600 1.05rem/1.15 var(--font-heading) }
small { color: var(--faded); font-size: 0.78rem }
progress { width: 100%; height: 4px; margin-top: 0.15rem }

/* Where a long purse would leave no room for both, the rosette takes the medal's place. */
@media (max-width: 56rem) {
  .renown .rosette { grid-column: 1 }
  .renown:has(.rosette) > :global(svg:first-child) { display: none }
}

.prize { width: min(27rem, 100vw - 1.5rem); text-align: center }
.prize h2 { color: var(--brass); font-size: 2.3rem; font-style: italic; outline: none }
.prize :global(.picture) { width: min(100%, 50dvh); margin-inline: auto; box-shadow: 0 0 0 5px #2f5fd0, 0 0 0 8px var(--brass), 0 0 3rem #ffb44a66 }
.prize button { align-self: center; justify-self: center }
.prize p { margin-top: 0.6rem }
