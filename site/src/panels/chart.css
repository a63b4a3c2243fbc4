.chart { display: grid; gap: 0.3rem; margin: 0; }
figcaption { color: var(--caption); font-size: 0.8rem; text-align: start; }
.plot { padding: 0.75rem 0.6rem 2.2rem 3.4rem; }
.plot > svg { display: block; width: 100%; height: clamp(9rem, 26dvh, 20rem); }
svg { overflow: visible; fill: none; stroke-width: 1.5px; }
polyline, .sample line { stroke-width: 2px; vector-effect: non-scaling-stroke; }
text { fill: var(--caption); font-size: 0.75rem; }
.up { text-anchor: end; dominant-baseline: middle; }
.along { text-anchor: middle; }
.onward { stroke-width: 2px; }
.rule { stroke: #2c3f68; stroke-width: 1px; }
.picked { stroke: rgb(255 255 255 / 0.14); stroke-width: 10px; }
.legend { display: flex; flex-wrap: wrap; gap: 0.1rem 1rem; margin: 0; padding: 0; list-style: none; font-size: 0.8rem; }
.legend li { display: flex; align-items: center; gap: 0.4rem; margin: 0; }
.sample { width: 3.2rem; height: 0.8rem; }
