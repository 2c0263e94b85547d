.chamber { gap: 0.25rem; padding: 0.4rem 0.6rem 0.5rem }
canvas { justify-self: center; width: clamp(260px, 100%, 280px); aspect-ratio: 1; border-radius: 50%; box-shadow: 0 0 0 2px #8a5a1c }
.figures { display: flex; justify-content: space-between }
p { font-size: 0.82rem; line-height: 1.25 }
small { color: var(--faded); font-size: 0.78rem; line-height: 1.25 }
