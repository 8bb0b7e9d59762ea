@import "stet/look";
@palette { color: #e8a935; gray: warm }

:root { --font-heading: Georgia, "Times New Roman", serif; --gold: #f2c15c; }
html, body { margin: 0; height: 100%; overflow: hidden; background: #1d1412; }

main { display: grid; grid-template: auto minmax(0, 1fr) auto / minmax(0, 1fr); height: 100dvh; color: #f6ead6; background: #1d1412; }
main > .alert { position: fixed; inset: 40% 20% auto; }
canvas, #signs { grid-area: 2 / 1; }
canvas { width: 100%; height: 100%; touch-action: none; cursor: grab; }
canvas:active { cursor: grabbing; }
h1, p { margin: 0; }
button[aria-pressed="true"] { color: var(--gold); box-shadow: inset 0 0 0 1px var(--gold); }

header { display: flex; align-items: center; gap: 0.3rem; padding: 0.4rem 1rem; white-space: nowrap; }
h1 { font: italic 600 1.3rem var(--font-heading); }
#tally { margin: 0 auto 0 0.8rem; color: var(--gold); }

#signs { position: relative; display: flex; flex-direction: column; align-items: start; gap: 0.4rem; padding: 0.5rem; overflow: hidden; pointer-events: none; }
#signs p { padding: 0.15rem 0.6rem; border-radius: 0.3rem; font-size: 0.85rem; background: #1d1412d0; }
.trouble { color: #ffb4a0; }
/* This is at the top, where neither a thumb nor the lifted dish is in its way. */
#signs #trolley { position: absolute; top: 0.5rem; right: 0.5rem; display: flex; align-items: center; justify-content: center; gap: 0.4rem; min-height: 1.9rem; font: 700 1.05rem var(--font-heading); color: #2a1814; background: #ffcf3d; box-shadow: 0 0 0 2px #2a1814; }
#signs #trolley.clear { background: #9fdc8a; }
#evening strong { font: italic 600 1rem var(--font-heading); color: var(--gold); }

/* The panel keeps one height, so that the picture doesn't jump from stage to stage. It only grows if its words would be cut off. */
footer { display: grid; grid-template-columns: 13.5rem 1fr minmax(19rem, 26rem); align-items: center; gap: 0.5rem 2rem; min-height: 8rem; padding: 0 1.25rem; border-top: 2px solid #8a6428; }

#ticket { display: grid; padding: 0.55rem 0.9rem; rotate: -1.5deg; font-family: var(--font-heading); font-size: 0.9rem; color: #3a2418; background: #f8efd9; }
#ticket strong { font-size: 1.4rem; font-style: italic; }
#ticket small { color: #8e2c3a; }

#task { display: grid; gap: 0.6rem; }
#task strong { margin-right: 0.7rem; font: italic 600 1.35rem var(--font-heading); color: var(--gold); }
#task .row { min-height: 2.4rem; flex-wrap: nowrap; white-space: nowrap; }
.retry { flex-direction: column; gap: 0; line-height: 1.1; }
.retry small { font-size: 0.7rem; }
#task input { flex: 0 1 14rem; min-width: 0; }
.just-in input { pointer-events: none; }

#gauges, #review { display: grid; gap: 0.25rem; margin: 0; padding: 0; font-variant-numeric: tabular-nums; }
#water, #credit, #review small { font-size: 0.75rem; color: #c0ae98; }
.gauge { display: grid; grid-template-columns: 4.4rem 1fr 3.8rem; align-items: center; gap: 0.4rem; }
.gauge b { text-align: right; white-space: nowrap; }
.gauge.good b { color: #9fdc8a; }
.scale { position: relative; height: 0.55rem; border-radius: 1rem; background: #45332b; }
.aim { position: absolute; height: 100%; border-radius: 1rem; background: #5d9a4c; }
.needle { position: absolute; top: -0.25rem; width: 4px; height: 1.05rem; margin-left: -2px; border-radius: 2px; background: #fff3d8; }
#review li { display: grid; grid-template-columns: auto 1fr auto; align-items: baseline; gap: 0.6rem; margin: 0; }
#review q { font: italic 1.05rem var(--font-heading); }
.stars { color: var(--gold); }
dialog .row { margin-top: 1rem; }
#book .wrap { min-width: 0; }
#book p { margin-block: 0.5rem; }
#book small { display: block; color: #c0ae98; }
#book .stars { white-space: nowrap; }

@media (max-width: 60rem) {
  h1 { font-size: 1rem; }
  header { gap: 0; padding-inline: 0.6rem; font-size: 0.85rem; }
  footer { grid-template: auto 1fr / 1fr 1fr; align-items: start; gap: 0.3rem 1rem; min-height: 9.5rem; padding: 0.5rem 0.8rem 0; font-size: 0.85rem; }
  #ticket { grid-column: 1 / -1; display: flex; flex-wrap: wrap; align-items: baseline; justify-content: space-between; padding: 0.15rem 0.5rem; rotate: none; font-size: 0.75rem; }
  #ticket strong { font-size: 0.95rem; }
  #task strong { font-size: 1.1rem; }
}

@media (max-width: 36rem) {
  footer { grid-template: auto 5.9rem 1fr / minmax(0, 1fr); min-height: 16.75rem; }
  header button { padding-inline: 0.35rem; }
  #tally { margin-left: 0.4rem; }
  #signs #trolley { left: 0.5rem; }
}

@media (max-width: 26rem) {
  #task .small { padding-inline: 0.4rem; font-size: 0.8rem; }
  #book { padding: 0.9rem; }
  #book :is(td, th) { padding-inline: 0.25rem; }
  h1 { width: min-content; min-width: 5rem; font-size: 0.85rem; line-height: 1; white-space: normal; }
}
