.slip, .missed { margin-bottom: 0.5rem; border-radius: 0.2rem }
.slip { display: grid; gap: 0.25rem; padding: 0.55rem 1rem; background: linear-gradient(#e2f1dd, #c9e2c4); color: #16301a }
.missed { padding: 0.4rem 0.7rem; border: 1px dashed var(--brass); font-size: 0.85rem; line-height: 1.3 }

h2 { color: inherit; font-size: 1.05rem }
ul { margin: 0; padding: 0; list-style: none }
li, .slip p { display: flex; justify-content: space-between; margin: 0; font-variant-numeric: lining-nums tabular-nums }
li { font-size: 0.88rem }
.slip p { padding-top: 0.2rem; border-top: 3px double #4c6f4e; font: 700 1.1rem/1.2 var(--font-heading) }
