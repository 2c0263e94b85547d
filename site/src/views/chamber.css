.chamber { grid-template-columns: 8.6rem 1fr; align-items: center; gap: 0.7rem; padding: 0.6rem }
canvas { width: 100%; aspect-ratio: 1; border-radius: 50%; box-shadow: 0 0 0 2px #8a5a1c }
div { display: grid; gap: 0.2rem }
p { font-size: 0.82rem; line-height: 1.25 }
small { color: var(--faded); font-size: 0.78rem; line-height: 1.25 }
