.gallery { display: grid; gap: 0.8rem }
ol { display: grid; grid-template-columns: repeat(3, 1fr); gap: 0.9rem 0.7rem; margin: 0.3rem 0 0; padding: 0; list-style: none }
li { margin: 0 }

li button { display: grid; justify-items: center; gap: 0; width: 100%; padding: 0; line-height: 1.25 }
li button :global(.picture) { margin-bottom: 0.35rem; box-shadow: 0 0 0 2px #8a5a1c; transition: scale 0.15s }
li button:hover :global(.picture) { scale: 1.04 }
li:first-child :global(.picture) { box-shadow: 0 0 0 3px var(--brass), 0 0 1.2rem #ffb44a66 }
li b { color: var(--brass) }
li small { color: var(--faded); font-size: 0.75rem }
.blank { align-self: start; aspect-ratio: 1; margin-bottom: 2.5rem; border: 1px dashed var(--seam); border-radius: 50% }

.plate { width: min(54rem, 100vw - 1.5rem); max-width: none }
.spread { display: grid; grid-template-columns: minmax(0, 1fr) var(--ticket-width); gap: 1.5rem; align-items: center; outline: none }
.spread > :global(.picture) { align-self: start; box-shadow: 0 0 0 4px #b9822d }

/* Up to 70rem, style.css puts the counter below the view. From 60rem that makes it so wide that three
   pictures to a row would be blown up far past the size that they're painted at. */
@media (60rem < width <= 70rem) {
  ol { grid-template-columns: repeat(5, 1fr) }
}

/* On a phone, as style.css has it, the ticket goes below the picture. */
@media (max-width: 44rem) {
  .spread { grid-template-columns: minmax(0, 1fr) }
}
