/* The ticket is torn along its top and bottom. */
.ticket {
  display: grid;
  grid-template-rows: auto 1fr;
  gap: 0.55rem;
  padding: 1.05rem 1rem;
  background: linear-gradient(#fbf2dd, #efdfbc);
  color: #33200f;
  mask:
    radial-gradient(circle at 50% 0, transparent 3.5px, #000 4px) top / 12px 51% repeat-x,
    radial-gradient(circle at 50% 100%, transparent 3.5px, #000 4px) bottom / 12px 51% repeat-x;
}

header { display: grid; grid-template-columns: 4rem 1fr; gap: 0.7rem; align-items: center; min-height: 4.6rem }
header h2 { color: inherit; font-size: 1.1rem; line-height: 1.2 }
small { color: #6f5637; font-size: 0.78rem }
q { display: block; font: italic 0.95rem/1.15 var(--font-heading) }

ul { margin: 0; padding: 0.45rem 0 0; border-top: 1px dashed #a98d60; list-style: none }
li { display: flex; align-items: center; gap: 0.4rem; margin: 0; font-size: 0.88rem; line-height: 1.5 }
li b { margin-inline-start: auto; font-weight: 600; font-variant-numeric: tabular-nums }
li.loss, li.loss small { color: #a01d1d }

.overlaps { flex-wrap: wrap; row-gap: 0 }
.overlaps > span { flex: 1 }
.overlaps button { display: block; width: 100%; min-height: 0; padding: 0; color: inherit; font: inherit; text-align: start }
.overlaps button:focus-visible { outline: 2px solid #6f5637 }
.overlaps :global(svg) { display: inline-block; width: 0.9rem; height: 0.9rem; vertical-align: -0.2em }
.overlaps [aria-expanded="true"] :global(svg) { rotate: 180deg }

.blends { display: block; width: 100%; margin: 0 0 0.2rem; padding-inline-start: 0.6rem; border-inline-start: 2px solid #a98d60 }
.blends div { display: flex; justify-content: space-between; gap: 0.5rem }
.blends :is(dt, dd) { margin: 0; color: #6f5637; font-size: 0.8rem; font-weight: 400; font-variant-numeric: tabular-nums }

.total {
  display: flex;
  justify-content: space-between;
  padding-top: 0.35rem;
  border-top: 3px double #6f5637;
  font: 700 1.3rem/1.2 var(--font-heading);
  font-variant-numeric: lining-nums;
}

.handbill { grid-template-rows: none; align-content: center; padding: 1.4rem 1.2rem; font: 1.05rem/1.35 var(--font-heading) }
.handbill h2 { color: #a01d1d; font-size: 1.7rem; font-style: italic; text-align: center }
