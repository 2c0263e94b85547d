.gallery { display: grid; gap: 0.8rem }
ol { display: grid; grid-template-columns: repeat(3, 1fr); gap: 0.9rem 0.7rem; margin: 0.3rem 0 0; padding: 0; list-style: none }
li { margin: 0 }

li :global(.picture) { transition: scale 0.15s }
li :global(.thumbnail:hover .picture) { scale: 1.04 }
li:first-child :global(.picture) { box-shadow: 0 0 0 3px var(--brass), 0 0 1.2rem #ffb44a66 }
li b { color: var(--brass) }
li small { color: var(--faded); font-size: 0.75rem }
.blank { align-self: start; aspect-ratio: 1; margin-bottom: 2.5rem; border: 1px dashed var(--seam); border-radius: 50% }

/* Up to 70rem, style.css puts the counter below the view. From 60rem that makes it so wide that three
   pictures to a row would be blown up far past the size that they're painted at. */
@media (60rem < width <= 70rem) {
  ol { grid-template-columns: repeat(5, 1fr) }
}
