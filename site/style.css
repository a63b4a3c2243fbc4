@import "stet/look";
@palette { color: #5aa9e6 }

html, body { margin: 0; background: #0d1526; }
main { display: grid; grid-template-rows: minmax(0, 1fr) auto; height: 100dvh; }

.picture { position: relative; overflow: hidden; }
canvas { position: absolute; inset: 0; width: 100%; height: 100%; touch-action: none; }
.no-gpu { position: absolute; inset: 45% 1rem auto; text-align: center; }
canvas.touchable { cursor: pointer; }
.hint {
  position: absolute; margin: 0; padding: 0.15rem 0.6rem; translate: -50% -2.6rem;
  border-radius: 1rem; background: rgb(13 21 38 / 0.85); color: white;
  font-size: 0.85rem; white-space: nowrap; pointer-events: none;
}
