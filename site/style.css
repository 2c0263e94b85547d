@import "stet/look";

@palette { color: #e0a93f; gray: warm }

/* The fair is held at night, so the page has no light theme. */
:root {
  --font-heading: "Iowan Old Style", "Palatino Linotype", Palatino, Georgia, "Liberation Serif", serif;
  --radius: 0.6rem;
  --night: #160d1c;
  --panel: #22162a;
  --tile: #2e1f38;
  --seam: #46324f;
  --brass: #eec06a;
  --cream: #f7ecd4;
  --faded: #bfaabf;
  --background: var(--night);
  --card: var(--panel);
  --popover: var(--panel);
  --muted: var(--night);
  --secondary: var(--tile);
  --accent: var(--tile);
  --border: var(--seam);
  --brass-ring: conic-gradient(from 20deg, #8a5a1c, #f6dc96, #b9822d, #6d4413, #d9a94e, #fff0bd, #a56f24, #6d4413, #c8953c, #8a5a1c);

  /* A ticket is this wide wherever it's shown, and the chamber shares its column. */
  --ticket-width: 18rem;
  --counter-width: 25.5rem;
  --column-gap: 1.4rem;
  --page-padding: 1.25rem;
  --awning-height: 1.9rem;

  /* The marquee is as high as the purse's two lines and its own padding. That's fixed, so that a
     peep can't move the page by changing the standing. */
  --purse-height: 2.87rem;
  --marquee-padding-top: 0.5rem;
  --marquee-padding-bottom: 0.8rem;
  --marquee-height: calc(var(--marquee-padding-top) + var(--purse-height) + var(--marquee-padding-bottom));

  /* How far the chamber reaches up beside the title, which it does only on a laptop. */
  --chamber-rise: 0rem;
}

body { background: var(--night) }

.booth {
  min-height: 100dvh;

  /* The corners of the barrel's box stick out as it turns. */
  overflow: clip;
  background: radial-gradient(60rem 40rem at 45% 24rem, #34193a, transparent), var(--night);
  color: var(--cream);
}

h1, h2, h3 { font-family: var(--font-heading) }
p, h1, h2, h3, figure { margin: 0 }

.picture { display: block; width: 100%; aspect-ratio: 1; border-radius: 50% }

/* A scalloped awning hangs along the top of the page. */
.booth::before {
  content: "";
  display: block;
  height: var(--awning-height);
  background:
    linear-gradient(#0007, transparent 70%),
    repeating-linear-gradient(90deg, #b3222e 0 3rem, var(--cream) 3rem 6rem);
  mask:
    linear-gradient(#000 0 0) top / 100% 0.9rem no-repeat,
    radial-gradient(50% 100% at 50% 0, #000 97%, transparent) 0 0.85rem / 3rem 1rem repeat-x;
}

.marquee, .booth > main { max-width: 100rem; margin-inline: auto; padding-inline: var(--page-padding) }

.marquee {
  display: flex;
  align-items: center;
  gap: 0.5rem 2rem;
  height: var(--marquee-height);
  padding-block: var(--marquee-padding-top) var(--marquee-padding-bottom);
}

.marquee h1 {
  margin-inline-end: auto;
  color: var(--brass);
  font-size: 2.1rem;
  font-style: italic;
  letter-spacing: 0;
  text-shadow: 0 0 1.2rem #ffb44a66;
  white-space: nowrap;
}

.purse { display: grid; flex: none; justify-items: end; min-width: 5rem; line-height: 1.1 }
.purse small { color: var(--faded) }
.purse strong { color: var(--brass); font: 700 1.8rem/1.1 var(--font-heading); font-variant-numeric: lining-nums tabular-nums }

/* The chamber and the stage take their areas in their own sheets. */
.booth > main {
  display: grid;
  grid-template:
    "chamber stage counter" auto
    "takings stage counter" 1fr / var(--ticket-width) minmax(0, 1fr) var(--counter-width);
  gap: 0.7rem var(--column-gap);
  align-items: start;
  padding-bottom: 1rem;
}

/* A peep mustn't move the counter's buttons, so nothing that it changes may set the size of any part
   of the page. The longest ticket just fits here, and with a slip or its blends it may scroll. */
.takings { grid-area: takings; height: 35rem; overflow-y: auto }

/* A peep ends this warning, so it lies over the view and takes no room. */
main > .alert { grid-area: stage; z-index: 1; justify-self: center; margin: 0 }

/* A browser scrolls the page to follow what's at the top of the window, such as a ticket's line. */
.marquee, main > :not(.counter) { overflow-anchor: none }

.panel { display: grid; gap: 0.5rem; padding: 0.65rem 0.8rem 0.8rem; border: 1px solid var(--seam); border-radius: var(--radius); background: var(--panel) }
.panel > h2, .counter h3 { display: flex; justify-content: space-between; align-items: baseline; gap: 1rem; color: var(--brass); font-size: 1.05rem }
.counter h3 small { color: var(--faded); font: 0.78rem var(--font-sans); letter-spacing: 0 }

.swatch { display: inline-block; flex: none; width: 0.8em; height: 0.8em; border-radius: 50%; box-shadow: 0 0 0 1px #0005; vertical-align: -0.05em }

.hint { color: var(--faded); font-size: 0.82rem; line-height: 1.4 }
.hint b { color: var(--cream) }

.counter { grid-area: counter; grid-template-columns: minmax(0, 1fr); padding-top: 0.2rem }
.counter [role="tablist"] { gap: 0 }
.counter [role="tab"] { flex: auto; justify-content: center; padding-inline: 0.2rem; font: 600 min(1.1rem, 4.6vw) var(--font-heading) }
.counter [role="tabpanel"] { margin: 0; padding: 0.1rem 0 0 }

.tools { display: flex; gap: 0.2rem }

/* On a laptop the title stands over the view, and the chamber rises beside it to just below the
   awning. That leaves room for a ticket of ten lines in a window that's 800 pixels high. */
@media (min-width: 78rem) {
  :root { --awning-clearance: 0.37rem; --chamber-rise: calc(var(--marquee-height) - var(--awning-clearance)) }
  .marquee h1 { margin-inline-start: calc(var(--ticket-width) + var(--column-gap)) }
  .booth > main { row-gap: 0.5rem }
}

/* On a tablet the counter goes below the view, and the ticket runs down beside them both.
   A media query can't read a variable, so gallery.css repeats this width. */
@media (max-width: 70rem) {
  .booth > main {
    grid-template:
      "stage chamber" auto
      "stage takings" auto
      "counter takings" 1fr / minmax(0, 1fr) var(--ticket-width);
  }

  .marquee { column-gap: 1.2rem }
  .marquee h1 { font-size: min(2.1rem, 4.2vw) }
}

/* On a phone everything is in one column. plate.css and shop.css repeat this width. */
@media (max-width: 44rem) {
  :root { --page-padding: 0.7rem }
  .booth > main { grid-template: "stage" "chamber" "takings" "counter" / minmax(0, 1fr) }

  /* It sticks with its first row above the screen's edge. So the title scrolls away, and the purse
     stays in sight of the shop. */
  .marquee {
    position: sticky;
    top: -2.4rem;
    z-index: 5;
    display: grid;
    grid-template: "title title tools" auto "renown purse purse" 3.6rem / minmax(0, 1fr) auto auto;
    gap: 0.2rem 0.6rem;
    height: auto;
    margin-bottom: 0.3rem;
    padding-bottom: 0.4rem;
    background: var(--night);
  }

  .marquee h1 { grid-area: title; font-size: 1.8rem }
  .tools { grid-area: tools; justify-content: end }
  .renown { grid-area: renown }
  .purse { grid-area: purse }
  .purse strong { font-size: min(1.8rem, 7vw) }

  /* The paper fills its place, or a short ticket would leave a gap above the counter. */
  .takings { display: grid; grid-template-rows: auto 1fr }
}
