@import "stet/look";
@palette { color: #4cc3e6; gray: cool }

html, body { margin: 0; height: 100%; overflow: hidden; background: #0b1428; }
canvas { position: fixed; inset: 0; width: 100%; height: 100%; touch-action: none; cursor: grab; }
canvas:active { cursor: grabbing; }
h1, h2, h3, p { margin: 0; }
h1, h2 { font-family: Georgia, "Times New Roman", serif; font-weight: normal; }

/* The page measures the stage and the bench's parts, and the GPU draws behind them. */
main { --followed: #a6ff6b; --bench-width: min(22rem, 55%); --bench-height: 0px; position: fixed; inset: 0; display: grid; grid-template-columns: 1fr var(--bench-width); color: #eef3fb; background: none; user-select: none; }
#stage { position: relative; min-width: 0; min-height: 0; pointer-events: none; }
#stage > [role=alert] { position: absolute; inset: 45% 1rem auto; text-align: center; }

/* The masthead flows round the buttons, and a notice lies over the water's plate, so they share these. */
main {
  --words-left: 1.1rem;
  --controls-top: 0.7rem; --controls-right: 0.4rem; --control-count: 3;
  /* This only records the look's size for a button. On a touch screen they're larger. */
  --control-size: 2rem;
  --water-bottom: 0.6rem; --water-width: 25rem; --plate-rim: 0.25rem;
}

#masthead, .isotherm, #water { position: absolute; text-shadow: 0 1px 3px #050a18, 0 0 10px #050a1899; }
#masthead { inset: var(--controls-top) var(--controls-right) auto var(--words-left); container-type: inline-size; }
/* This stands in for the buttons, with a small gap. */
#masthead::before { content: ""; float: right; width: calc(var(--control-count) * var(--control-size) + 0.4rem); height: var(--control-size); }
#masthead h1 { font-size: clamp(1.15rem, 2.2vw, 1.7rem); line-height: 1.25; }
@container (width < 20rem) { #masthead h1 { font-size: 1rem; } }
#hint { font-size: 0.85rem; color: #dbe6f7; font-variant-numeric: tabular-nums; }
/* These lie over sunlit cloud and over the pond, so each has a dark plate behind it. */
#hint span, #water { border-radius: 0.3rem; background: #0b1428c4; }
#hint span { margin-left: -0.3rem; padding: 0.1rem 0.3rem; -webkit-box-decoration-break: clone; box-decoration-break: clone; }
#water { box-shadow: 0 0 0 var(--plate-rim) #0b1428c4; }
#controls { position: absolute; top: var(--controls-top); right: var(--controls-right); display: flex; pointer-events: auto; }
#controls > button { color: #eef3fb; touch-action: none; }
#controls > button[aria-pressed=true] { color: var(--followed); background: #0b1428cc; }
dialog { user-select: text; background: #0d1729; }
dialog h2 { outline: none; }
dialog ul { margin: 0.75rem 0; padding-left: 1.1rem; }
.isotherm { right: 0.25rem; translate: 0 calc(-100% - 3px); padding: 0 0.4rem; border-radius: 0.6rem; font-size: 0.72rem; background: #0b142866; }
.isotherm.white { color: #fff3e6; }
.isotherm.clear { color: #8fe6fa; }

#water { inset: auto auto var(--water-bottom) var(--words-left); width: min(var(--water-width), 100% - 2 * var(--words-left)); container-type: inline-size; }
#water dl { display: grid; grid-template-columns: repeat(4, 1fr); gap: 0 0.4rem; margin: 0 0 0.25rem; font-size: 0.75rem; line-height: 1.25; white-space: nowrap; }
#water dl > div { display: block; }
#water dt { color: inherit; }
#water dd { margin: 0; font-variant-numeric: tabular-nums; color: #eef3fb; }
#water .droplets { color: #c9b8f5; }
#water .ice { color: #ffffff; }
#water .rain { color: #8cc2ff; }
#water .shares { display: flex; gap: 2px; height: 4px; }
#water .shares span { border-radius: 2px; background: currentColor; }
/* Here the figures take two rows, and a notice that lies over them has to be taller. */
@container (width < 20rem) {
  #water dl { grid-template-columns: 1fr 1fr; line-height: 1.1; }
  #water dt { font-size: inherit; }
  .toast { --plate-height: 4.3rem; }
}

/* A record's notice goes below the masthead, if there's room for it above the core's reach. */
.toasts { --plate-height: 3.1rem; --toasts-inset: 4.5rem auto auto var(--words-left); width: auto; }
.toast { color: #ffd84d; background: #0d1729; }
/* A stack of notices would reach the core, and a new record makes the last one stale. */
.toast ~ .toast { display: none; }
/* On a low stage it covers the water's plate instead. Its padding is the plate's rim, so that it's
   as wide inside as #water, and the one container query above serves both. */
@media (max-aspect-ratio: 1/1), (max-height: 37.5rem) {
  .toasts {
    --toasts-inset: auto auto calc(var(--bench-height) + var(--water-bottom) - var(--plate-rim)) calc(var(--words-left) - var(--plate-rim));
    width: calc(min(var(--water-width), 100% - var(--bench-width) - 2 * var(--words-left)) + 2 * var(--plate-rim));
    padding-inline: var(--plate-rim); container-type: inline-size;
  }
  .toast { min-height: var(--plate-height); margin: 0 calc(-1 * var(--plate-rim)); padding: 0.2rem 0.2rem 0.2rem 0.6rem; gap: 0; font-size: 0.85rem; line-height: 1.2; }
  /* This leaves room for the help's button. */
  dialog .toasts { max-width: calc(100% - 13.5rem); }
}
/* Here the bench leaves hardly any stage, so it keeps to the left of the core and the buttons. */
@media (max-aspect-ratio: 1/1) and (max-height: 28rem) {
  .toasts { --toasts-inset: 0.4rem auto auto 0.4rem; width: calc(50% - 2rem); }
}

#bench {
  position: relative; display: grid; gap: 0.6rem; min-height: 0; margin: 0.75rem; padding: 1rem;
  grid-template: "name" auto "slice" minmax(0, 1fr) "chart" auto "ring" auto "tray" auto / minmax(0, 1fr);
  align-self: center; height: min(100% - 1.5rem, 44rem); box-sizing: border-box;
}
#bench hgroup { grid-area: name; display: flex; flex-wrap: wrap; align-items: baseline; justify-content: space-between; gap: 0; }
#bench hgroup p { width: 100%; }
#whereabouts { font-size: 0.78rem; color: var(--followed); }
#bench h2 { font-size: 1.45rem; line-height: 1.25; }
#bench h3 { flex: 1; font-size: 0.95rem; color: #ffd84d; }
#bench p { font-size: 0.84rem; line-height: 1.4; color: #aebbd0; font-variant-numeric: tabular-nums; }
#slice { grid-area: slice; touch-action: none; cursor: crosshair; }
#plot { grid-area: chart; position: relative; margin: 0 0 0.8rem 2.4rem; font-size: 0.68rem; line-height: 1; color: #aebbd0; font-variant-numeric: tabular-nums; white-space: nowrap; }
#plot .guide { position: absolute; right: calc(100% + 0.3rem); translate: 0 -50%; }
#duration { position: absolute; top: calc(100% + 0.3rem); right: 0; }
/* The chart of the journey is a slider, whose own track and thumb are hidden. */
#chart { display: block; width: 100%; height: 5.5rem; margin: 0; padding: 0; border: 0; appearance: none; background: none; cursor: ew-resize; touch-action: none; }
#chart::-webkit-slider-runnable-track { background: none; }
#chart::-webkit-slider-thumb { appearance: none; width: 1px; opacity: 0; }
#chart::-moz-range-track, #chart::-moz-range-progress { background: none; }
#chart::-moz-range-thumb { width: 1px; border: 0; opacity: 0; }
#ring { grid-area: ring; }
#ring header { display: flex; align-items: center; }
#ring p { height: 4.2em; }
#tray { grid-area: tray; display: grid; grid-template-columns: repeat(5, 1fr); height: 4.5rem; }
#tray button { position: relative; display: flex; align-items: end; justify-content: center; padding: 0 0 0.15rem; border-radius: 0.5rem; font-size: 0.75rem; color: #aebbd0; background: none; cursor: pointer; }
/* The mark's four corners stand round the stone, which is drawn where Layout.tray_slot says. */
#tray svg { position: absolute; top: calc(4px + 31%); left: 50%; width: auto; max-width: none; height: 84%; margin: 0; translate: -50% -50%; stroke-width: 0.8; color: var(--followed); pointer-events: none; }
#tray button.marked { color: var(--followed); }
#tray button:hover { background: #ffffff10; }
#tray button[aria-pressed=true] { color: #ffd84d; box-shadow: inset 0 0 0 1px #ffd84d66; }

/* In a small window, the cut stone goes beside its words. */
@media (max-aspect-ratio: 1/1), (max-height: 34rem) {
  #bench { grid-template: "name name" auto "slice ring" minmax(0, 1fr) "slice chart" auto "tray tray" auto / 43% minmax(0, 1fr); gap: 0.3rem 0.6rem; margin: 0.4rem; padding: 0.6rem 0.75rem; height: calc(100% - 0.8rem); }
  #bench h2 { font-size: 1.15rem; }
  #bench h3 { font-size: 0.8rem; }
  #bench p { font-size: 0.75rem; }
  #ring p { height: auto; }
  #ring button { width: 1.4rem; min-width: 0; padding: 0; }
  #hint, .isotherm { font-size: 0.7rem; }
  #plot { margin-left: 2.2rem; font-size: 0.62rem; }
  #chart { height: 2.8rem; }
  #tray { height: 3.5rem; }
  #tray button { line-height: 1; }
}
@media (max-aspect-ratio: 1/1) {
  main { --bench-width: 0px; --bench-height: max(19.5rem, 33%); grid-template: minmax(0, 1fr) var(--bench-height) / minmax(0, 1fr); }
}
