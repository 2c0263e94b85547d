.stage { grid-area: stage; display: grid; justify-items: center; gap: 0.7rem }

/* The barrel shrinks so that the whole stage fits in the window's height. The buttons, the queue and
   Seen lately take 9.2rem below it, and the rest is a margin. */
.barrel {
  --room-above: calc(var(--awning-height) + var(--marquee-height));
  --room-below: 9.73rem;

  position: relative;
  width: min(100%, max(20rem, 100dvh - var(--room-above) - var(--room-below)), 44rem);
  aspect-ratio: 1;
  border-radius: 50%;
  background: var(--brass-ring);
  box-shadow: 0 0 0 2px #2a1a08, 0 1rem 3rem #000b, 0 0 6rem #ffb44a22;
  cursor: grab;
  touch-action: pan-y pinch-zoom;
  user-select: none;
}

.barrel:active { cursor: grabbing }

/* A turn and a nudge each move this by whole ridges, so it doesn't jump when it's reset. */
.knurl {
  position: absolute;
  inset: 0;
  border-radius: 50%;
  background: repeating-conic-gradient(#3a220888 0 0.7deg, transparent 1deg 2.7deg, #3a220888 3deg);
  mask: radial-gradient(closest-side, transparent 95.5%, #000 96%);
  will-change: rotate;
}

.lens {
  position: absolute;
  inset: 4%;
  border-radius: 50%;
  box-shadow: 0 0 0 3px #1c1005, 0 0 0 5px #f7dfa0aa;
}

/* The tube shades the rim of the picture. */
.lens::after {
  content: "";
  position: absolute;
  inset: 0;
  border-radius: 50%;
  box-shadow: inset 0 0 1.6rem 0.2rem #000a;
  pointer-events: none;
}

.controls { position: relative; display: flex; flex-wrap: wrap; justify-content: center; align-items: center; gap: 0.6rem; margin-top: 0.3rem }
.controls button { min-height: 2.9rem; padding-inline: 1.3rem; border-radius: 2rem; font: 600 1.1rem var(--font-heading) }
.controls.busy button { filter: saturate(0.7) brightness(0.85) }

.controls .turn {
  min-width: 10rem;
  border-color: #ffe9b0;
  background: linear-gradient(#ffe19a, #d99c33);
  color: #2a1505;
  font-size: 1.3rem;
}

.controls .turn:hover { background: linear-gradient(#ffedbd, #e8ad45) }

.clockwork { align-items: center; margin: 0 0 0 0.4rem; font: 600 1rem var(--font-heading) }
.clockwork input { margin-block: 0 }

/* It has room for a second line, which some viewers need on a small phone. */
.queue { align-content: center; height: 2.2em; margin-block: -0.35em; line-height: 1.1; color: var(--faded); text-align: center }
.queue b { color: var(--cream); font-weight: 600 }

/* The payment pops up at the foot of the barrel, and stays until the next one. */
.coin {
  position: absolute;
  left: 50%;
  bottom: -0.3rem;
  translate: -50%;
  padding: 0.1rem 0.9rem;
  border: 2px solid var(--brass);
  border-radius: 2rem;
  background: #2a1505;
  color: #ffe9b0;
  font: 700 1.4rem/1.3 var(--font-heading);
  font-variant-numeric: lining-nums;
  white-space: nowrap;
  pointer-events: none;
}

.coin small { margin-inline-start: 0.5rem; font-size: 0.95rem; font-style: italic }

@media (prefers-reduced-motion: no-preference) {
  .coin { animation: pop 0.45s cubic-bezier(0.2, 1.6, 0.5, 1) }
}

@keyframes pop { from { scale: 0.3; opacity: 0 } }
