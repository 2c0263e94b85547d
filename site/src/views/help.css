.help { width: min(62rem, 100vw - 1.5rem); max-width: none }
h2 { color: var(--brass); font-size: 1.7rem; font-style: italic; outline: none }

.topics, .keys { display: grid; grid-template-columns: repeat(auto-fit, minmax(16rem, 1fr)); gap: 0.9rem 2rem; margin-block: 1rem }
.topics dt { color: var(--brass); font: 600 1.1rem var(--font-heading) }
.topics dd { margin: 0.15rem 0 0; line-height: 1.45 }

.keys { row-gap: 0; padding-top: 0.8rem; border-top: 1px solid var(--seam) }

@media (hover: none) {
  .keys { display: none }
}
