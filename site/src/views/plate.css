.thumbnail { display: grid; justify-items: center; gap: 0; width: 100%; padding: 0; line-height: 1.25 }
.thumbnail :global(.picture) { margin-bottom: 0.35rem; box-shadow: 0 0 0 2px #8a5a1c }

.plate { width: min(54rem, 100vw - 1.5rem); max-width: none }
.spread { display: grid; grid-template-columns: minmax(0, 1fr) var(--ticket-width); gap: 1.5rem; align-items: center; outline: none }
.spread > :global(.picture) { align-self: start; box-shadow: 0 0 0 4px #b9822d }

/* On a phone, as style.css has it, the ticket goes below the picture. */
@media (max-width: 44rem) {
  .spread { grid-template-columns: minmax(0, 1fr) }
}
