@import "stet/look";
@palette { color: #5aa9e6 }

html, body { margin: 0; background: #0d1526; }
main { display: grid; grid-template-rows: minmax(0, 1fr) auto; height: 100dvh; }

.picture { position: relative; overflow: hidden; }
canvas { position: absolute; inset: 0; width: 100%; height: 100%; touch-action: none; }
.no-gpu { position: absolute; inset: 45% 1rem auto; text-align: center; }
canvas.touchable { cursor: pointer; }
.hint {
  position: absolute; margin: 0; padding: 0.15rem 0.6rem; translate: -50% -2.6rem;
  border-radius: 1rem; background: rgb(13 21 38 / 0.85); color: white;
  font-size: 0.85rem; white-space: nowrap; pointer-events: none;
}

.dock {
  display: flex; flex-wrap: wrap; justify-content: center; align-items: center; gap: 0.6rem 1.5rem;
  box-sizing: border-box; min-height: 5.5rem; padding: 0.5rem 1rem; background: #0d1526;
}
.group { display: grid; gap: 0.35rem; margin: 0; }
.group h2 { margin: 0; color: #a9bbd8; font-size: 0.8rem; font-weight: 500; white-space: nowrap; }
.group .now { width: 9.5rem; color: white; font-variant-numeric: tabular-nums; font-weight: 600; }
.group .row { --gap: 0.3rem; flex-wrap: nowrap; }
.dock button:not(.segmented *) { background: #24365c; }
.dock .segmented { background: #24365c; }
.dock .vents button[aria-pressed="true"] { background: #a8dcff; color: #0d1526; }
.thermostat input { width: 8.5rem; height: 2.25rem; margin: 0; accent-color: #ff8a4a; }

.week { display: flex; gap: 2px; margin: 0; padding: 0; list-style: none; }
.week li {
  position: relative; display: grid; justify-items: center; gap: 2px; overflow: hidden;
  width: 2.85rem; margin: 0; padding: 0.3rem 0; border-radius: 0.5rem; font-size: 0.75rem;
}
.week svg { width: 1.25rem; height: 1.25rem; color: #c9d8ee; }
.week .sky-bright { color: #ffd24a; }
.week .sky-bitter { color: #b69cff; }
.week .sky-thaw { color: #5fd6a8; }
.week .past { opacity: 0.5; }
.week .today { background: #24365c; }
.week .gone { position: absolute; bottom: 0; left: 0; height: 3px; background: #ffd24a; }
