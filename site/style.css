@import "stet/look";
@palette { color: #5aa9e6 }

/* Each section has one part of the page, with its own media queries. The last one lays the parts out,
   and says what a small window is. */

:root {
  --navy-rgb: 13 21 38;
  --navy: rgb(var(--navy-rgb));
  --slate: #24365c;
  --light-slate: #3a4f80;
  --caption: #a9bbd8;
  --pressed: #a8dcff;
  --gold: #ffd24a;
}

/* ## Buttons that are joined in a row */

.segmented { background: var(--slate); }
.segmented [aria-pressed="true"] { background: var(--pressed); color: var(--navy); }

/* ## The picture, and the words that are laid over it */

.picture { position: relative; overflow: hidden; max-width: 100vw; container-type: size; }
canvas { position: absolute; inset: 0; width: 100%; height: 100%; touch-action: none; }
.no-gpu { position: absolute; inset: 45% 1rem auto; text-align: center; }
canvas.touchable { cursor: pointer; }
canvas:focus-visible { outline-offset: -3px; }
canvas:not(:focus-visible) ~ .keys { display: none; }
.keys {
  position: absolute; bottom: 3rem; left: 50%; translate: -50%; width: max-content; max-width: 90%;
  margin: 0; padding: 0.15rem 0.6rem; border-radius: 1rem; background: rgb(var(--navy-rgb) / 0.85); color: white;
  font-size: 0.85rem; pointer-events: none;
}
.aim {
  position: absolute; width: 0.9rem; height: 0.9rem; translate: -50% -50%; border: 2px solid var(--gold);
  border-radius: 50%; box-shadow: 0 0 0 2px var(--navy); pointer-events: none;
}
/* It's centered over the pointer, as far as it can be without leaving the picture. */
.hint {
  position: absolute; top: 0; left: 0; box-sizing: border-box; max-width: min(24rem, 100%); margin: 0; padding: 0.15rem 0.6rem;
  translate: clamp(0px, var(--x) - 50%, 100cqw - 100%) max(0px, var(--y) - 100% - 1.1rem);
  border-radius: 1rem; background: rgb(var(--navy-rgb) / 0.85); color: white;
  font-size: 0.85rem; text-align: center; pointer-events: none;
}

/* A pin is a label and its stem. The label slides sideways on the stem, to stay inside the picture.
   It grows with the browser's font, but only as far as a small picture has room for them all. */
.pin {
  position: absolute; left: var(--x); padding-bottom: var(--stem); translate: -50% -100%; pointer-events: none;
  --tone: #1c2c4f; --unit: min(1rem, max(16px, 6cqh)); --stem: calc(2.2 * var(--unit));
}
.pin.raised { --stem: calc(3.8 * var(--unit)); }
.picture:has(.raised) .pin:not(.raised) { z-index: 1; }
.pin:has(.alarming) { --tone: #c22f2a; }
.pin::after {
  content: ""; position: absolute; bottom: 0; left: 50%; width: 2px; height: var(--stem); background: var(--tone);
}
.label {
  margin: 0; padding: calc(0.1 * var(--unit)) calc(0.55 * var(--unit)); border-radius: 0.4rem;
  background: var(--tone); color: white; font-size: calc(0.85 * var(--unit));
  font-variant-numeric: tabular-nums; white-space: nowrap;
  translate: clamp(-50%, clamp(50% + 2px - var(--x), 0px, 100cqw - 2px - var(--x) - 50%), 50%);
}
.viewpoints { position: absolute; bottom: 0.4rem; left: 50%; translate: -50%; white-space: nowrap; }

/* ## The dock */

.dock {
  display: flex; flex-wrap: wrap; justify-content: center; align-items: center; gap: 0.4rem 1.5rem;
  box-sizing: border-box; min-height: 5.5rem; padding: 0.5rem 1rem; background: var(--navy);
}
.group { display: grid; gap: 0.35rem; margin: 0; }
.group h2 { margin: 0; color: var(--caption); font-size: 0.8rem; font-weight: 500; white-space: nowrap; }
.group .now { width: 9.5rem; color: white; font-variant-numeric: tabular-nums; font-weight: 600; }
.group .row { --gap: 0.3rem; flex-wrap: nowrap; }
.dock button:not(.segmented *) { background: var(--slate); }
.dock .vents button[aria-pressed="true"] { background: var(--pressed); color: var(--navy); }
.thermostat input { width: 8.5rem; height: 2.25rem; margin: 0; accent-color: #ff8a4a; }

.week { display: flex; gap: 2px; margin: 0; padding: 0; list-style: none; }
.week li {
  position: relative; display: grid; justify-items: center; gap: 2px; overflow: hidden;
  width: 2.85rem; margin: 0; padding: 0.3rem 0; border-radius: 0.5rem; font-size: 0.75rem;
}
.week svg { width: 1.25rem; height: 1.25rem; color: #c9d8ee; }
.week .sky-bright { color: var(--gold); }
.week .sky-bitter { color: #b69cff; }
.week .sky-thaw { color: #5fd6a8; }
.week .past { opacity: 0.5; }
.week .today { background: var(--slate); }
.week .gone { position: absolute; bottom: 0; left: 0; height: 3px; background: var(--gold); }

/* The bill's columns don't depend on its figures, so the dock never wraps anew as they grow. */
.weighing { display: flex; flex: 100%; flex-wrap: wrap; justify-content: center; align-items: center; gap: 0.5rem 1.5rem; }
.weighing .row { --gap: 0.3rem; justify-content: center; }
.bill { flex: 0 1 37rem; min-width: 0; margin: 0; font-variant-numeric: tabular-nums; }
.bill dl { display: grid; grid-template-columns: minmax(0, 1.25fr) repeat(6, minmax(0, 1fr)); gap: 0.2rem 0; margin: 0; }
.bill div { display: block; white-space: nowrap; }
.bill dt { margin: 0; color: var(--caption); font-size: 0.8rem; font-weight: 500; line-height: 1.3; }
.bill dd { margin: 0; color: white; font-size: 0.875rem; line-height: 1.3; }
.bill .total dd { color: var(--gold); font-weight: 600; }

/* Closing up the controls keeps them on one row. */
@media (1001px <= width <= 1220px) {
  .dock, .weighing { column-gap: 0.7rem; }
  .week li { width: 2.4rem; }
}

@media (1001px <= width <= 1080px) {
  .dock { column-gap: 0.55rem; padding-inline: 0.4rem; }
  .week li { width: 2.25rem; }
  .thermostat input { width: 7rem; }
}

/* On a phone, the bill's lines take two rows beside the total. */
@media (width <= 640px) {
  .bill dl { grid-template-columns: repeat(4, minmax(0, 1fr)); }
  .bill .total { grid-row: span 2; align-self: center; }
}

/* The seven days still have to fit the narrowest phones. */
@media (width <= 370px) {
  .week li { width: 2.4rem; }
}

/* ## The comparison, apart from its chart, which is in src/panels/chart.css */

dialog.comparison {
  width: min(72rem, 100vw - 1rem); max-width: none; max-height: 96dvh; margin-top: 2dvh; padding: 1rem;
  --popover: #131f38; --row-background: var(--popover); background: var(--popover);
}
.comparison > header { display: flex; justify-content: space-between; align-items: center; margin: 0; }
.comparison h2 { margin: 0; }
.choices { display: flex; align-items: center; gap: 1rem; margin-top: 0.6rem; }
.choices .day { flex: 0 1 24rem; min-width: 0; margin: 0; font-variant-numeric: tabular-nums; }
.standings .badge { margin-left: 0.25rem; }
.standings td:last-child:not(.muted) { color: var(--gold); font-weight: 600; }

/* The table closes up as the window narrows. These widths are in rems, since it's all text. */
@media (width <= 66rem) {
  .standings :is(th, td) { padding-inline: 0.3rem; font-size: 0.8rem; }
}

/* Only words wrap, so that the last columns needn't be scrolled to. */
@media (width <= 56rem) {
  .standings :is(th, td:first-child) { white-space: normal; }
}

/* This is the width at which the table turns its rows into cards. A try's card has its figures up to
   four abreast, each under its heading, so that several tries fit on the screen. */
@media (width <= 48rem) {
  .standings tbody tr {
    display: grid; grid-template-columns: repeat(auto-fill, minmax(max(4.6rem, 24%), 1fr)); gap: 0.25rem 0; padding-block: 0.6rem;
  }
  .standings tbody tr::before, .standings tbody tr::after { content: none; }
  .standings tbody td { display: block; grid-area: auto; margin: 0; padding: 0; line-height: 1.25; }
  .standings tbody td::before { display: block; position: static; float: none; width: auto; margin: 0; }
  .standings tbody td:is(:first-child, .muted) { grid-column: 1 / -1; }
}

/* ## The toast */

/* A toast rests near the window's bottom, but rises above the bill unless there's room under that.
   The large factor turns any lack of room into the whole rise. */
.toasts {
  --rest: 9rem;
  --lack: calc(var(--bill-bottom) + var(--rest) + 5.5rem - 100%);
  --rise: min(var(--lack) * 100000, 100% - var(--bill-top) + 0.5rem);
  --toasts-inset: auto 1rem max(var(--rest), var(--rise)) auto;
}
.toast button:empty { display: none; }

/* ## The notes, which are the story and the ledger */

.note {
  box-sizing: border-box; margin: 0; padding: 0.7rem 0.9rem;
  border-radius: 0.8rem; background: rgb(var(--navy-rgb) / 0.76); color: white; font-size: 0.875rem;
}
.notice h1 { margin: 0; font: 600 1.3rem/1.2 Georgia, "Times New Roman", serif; }
.notice p { margin: 0.35rem 0 0.45rem; line-height: 1.35; color: #dfe8f7; }

/* However many stains there are, their buttons keep to one row, so the story never grows down over the roof. */
.notice .row { --gap: 0.4rem; flex-wrap: nowrap; overflow: auto hidden; margin: -0.2rem; padding: 0.2rem; scrollbar-width: thin; }
.notice button {
  flex: 0 1 auto; min-width: 5.3rem; height: auto; padding: 0.1rem 0.5rem; background: var(--light-slate);
  line-height: 1; white-space: normal;
}
.notice button[aria-pressed="true"] { background: var(--gold); color: var(--navy); }

.ledger { font-variant-numeric: tabular-nums; }
.ledger h2 { margin: 0; font-size: 0.95rem; }
.ledger dl, .ledger dt, .ledger dd { margin: 0; }
.ledger dt { color: #b9c9e2; font-size: 0.8rem; font-weight: 400; }
.form-snow { --form: #f7fafe; }
.form-ice { --form: #7fdcec; }
.form-water { --form: #3d86f5; }
.form-runoff { --form: #a89484; }
.bar { display: flex; overflow: hidden; height: 0.55rem; margin: 0.45rem 0; border-radius: 1rem; }
.bar span { background: var(--form); }
.forms { display: flex; justify-content: space-between; }
.forms div { display: block; }
.forms dt::before {
  content: ""; display: inline-block; width: 0.5rem; height: 0.5rem; margin-right: 0.25rem;
  border-radius: 50%; background: var(--form);
}
.ledger .costs { display: block; margin-top: 0.4rem; padding-top: 0.4rem; border-top: 1px solid var(--light-slate); }
.costs div { display: flex; justify-content: space-between; align-items: baseline; }

/* ## Where everything goes, by the size of the window */

html, body { margin: 0; background: var(--navy); }

/* The picture fills what the dock leaves, and the notes lie over its sky. */
main { display: grid; grid-template-rows: minmax(0, 1fr) auto; height: 100dvh; }
.note { position: absolute; z-index: 1; top: 0.75rem; }
.notice { left: 0.75rem; width: 21rem; }
.ledger { right: 0.75rem; width: 17rem; }

/* In a window that's cramped for its text, the notes would cover the roof. So they stand side by side
   above the picture, and the page may scroll. This is in rems, since the notes grow with the font. */
@media (width < 80rem), (height <= 38.75rem), ((width < 82rem) and (height < 44rem)) {
  main {
    grid-template: auto min(85vw, 85dvh) auto auto / minmax(0, 1fr) 17rem; align-content: start;
    height: auto; min-height: 100dvh;
  }
  .picture, .dock { grid-column: 1 / -1; }
  .note { position: static; width: auto; border-radius: 0; background: var(--navy); }
  .notice { min-width: 0; }
  .notice p { min-height: 5.5em; }
  .notice .row { height: 3rem; padding-block: 0; }
  .notice button { padding-block: 0.2rem; line-height: 1.15; }
  .ledger { grid-area: 1 / 2; order: 1; width: min(100%, 26rem); justify-self: center; }
}

/* A small window, such as a phone's, has little room at any font size, so this is in pixels. There's one
   column, with the ledger below the picture. What's laid over the picture shrinks, to hide less of it,
   and a toast rests lower, since the dock doesn't stay at the window's bottom. */
@media (width <= 1000px), (height <= 620px) {
  main { grid-template-columns: none; }
  .picture, .dock, .ledger { grid-area: auto; }
  .viewpoints { bottom: 0.1rem; scale: 0.85; }
  .label { font-size: calc(0.7 * var(--unit)); }
  .toasts { --rest: 1rem; }
}
