.chamber { grid-area: chamber; margin-top: calc(-1 * var(--chamber-rise)); gap: 0.25rem; padding: 0.4rem 0.6rem 0.5rem }
.cell { position: relative; justify-self: center; width: clamp(260px, 100%, 280px); -webkit-tap-highlight-color: transparent }
button { position: absolute; width: 1.6rem; height: 1.6rem; min-height: 0; padding: 0; border-radius: 50%; translate: -50% -50%; pointer-events: none }
canvas { display: block; width: 100%; aspect-ratio: 1; border-radius: 50%; box-shadow: 0 0 0 2px #8a5a1c; cursor: pointer; touch-action: manipulation }
.figures { display: flex; justify-content: space-between }
p { font-size: 0.82rem; line-height: 1.25 }
small { color: var(--faded); font: 0.78rem/1.25 var(--font-sans); letter-spacing: 0 }
