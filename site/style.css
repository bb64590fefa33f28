@import "stet/look";

@palette { color: #e9c98b; gray: cool }

/* Where src/paint/colors.stet has a color of the same name for the canvases, it's the same,
   except that its faint is darker. */
:root {
  --night: #090d1a;
  --panel: #10162a;
  --raised: #1a2240;
  --rule: #2b3452;
  --ink: #f1ead9;
  --faint: #9aa4c0;
  --gold: #e9c98b;
  --beam: #7fe3ff;
  --good: #7be3a4;
  --bad: #ff8585;
  --font-heading: "Iowan Old Style", "Palatino Linotype", Palatino, Georgia, serif;
}

body { background: var(--night); color: var(--ink) }
small { color: var(--faint) }

/* The frame */

.observatory {
  display: grid;
  grid-template:
    "stage panel" minmax(260px, 1fr)
    "coach panel" auto
    "chart panel" auto / minmax(0, 1fr) 23rem;
  height: 100dvh;
  color: var(--ink);
  background: var(--night);
  font-variant-numeric: tabular-nums;
}

.stage { grid-area: stage; position: relative }
.stage canvas { position: absolute; inset: 0; width: 100%; height: 100% }
#sky-motion { pointer-events: none }
.stage > header { position: absolute; inset: 1rem 1rem auto 24px; display: flex; justify-content: space-between; align-items: start; pointer-events: none }
.stage nav { display: flex; gap: 0.25rem; pointer-events: auto }
#planet { margin: 0; color: var(--faint) }
.stage h1 { margin: 0; font-size: 1.5rem; font-weight: 400 }

.coach {
  grid-area: coach;
  align-content: center;
  min-height: 4rem;
  max-width: none;
  margin: 0;
  padding: 0.5rem 24px;
  border-top: 1px solid var(--rule);
  font-size: 1rem;
  line-height: 1.45;
}
.coach strong { color: var(--gold); font-weight: 600 }

.chart { grid-area: chart; display: grid; grid-template-columns: minmax(0, 1fr); padding-bottom: 0.5rem }
.chart small { padding-inline: 24px; font-size: 0.75rem }
.chart b { color: var(--ink); font-weight: 500 }
#chart { width: 100%; height: 256px; cursor: crosshair; touch-action: pan-y; user-select: none }

/* The notebook */

aside { grid-area: panel; overflow-y: auto; border-left: 1px solid var(--rule); outline: none; background: var(--panel) }
aside > section { display: grid; gap: 0.625rem; padding: 0.875rem 1.125rem }
aside > section + section { border-top: 1px solid var(--rule) }
aside header { display: flex; justify-content: space-between; align-items: baseline }
aside h2 { margin: 0; font-family: var(--font-heading); font-size: 1.25rem; font-weight: 400 }
aside p { margin: 0; color: var(--faint) }

aside .ghost.small { justify-self: center; color: var(--faint) }

.pips { display: flex; gap: 4px }
.pips i { flex: 1; height: 6px; border-radius: 3px; background: var(--beam); transition: background 0.6s }
.pips .spent { background: var(--rule) }

#route { display: grid; grid-template-columns: repeat(4, minmax(0, 1fr)); margin: 0; padding: 0; list-style: none }
#route li { position: relative; display: grid; justify-items: center; align-content: start; gap: 0.125rem; margin: 0; color: var(--faint); font-size: 0.75rem; line-height: 1.25; text-align: center }
#route li + li::before { content: ""; position: absolute; top: 13px; right: calc(50% + 25px); width: calc(100% - 50px); border-top: 2px solid var(--gold) }
#route li.ahead::before { border-top: 2px dotted var(--faint) }
#route .planet { width: 44px; height: 28px; fill: var(--tone, var(--panel)); stroke: var(--tone, var(--faint)); stroke-width: 1.5 }
#route .planet ellipse { fill: none }
#route .planet + svg { position: absolute; top: 7px; width: 14px; height: 14px; color: var(--night); stroke-width: 3.5 }
#route .searching { --tone: var(--beam) }
#route .won { --tone: var(--gold) }
#route .lost { --tone: var(--bad) }
#route [aria-current=step] { color: var(--ink); font-weight: 600 }
#route [aria-current=step] .planet { filter: drop-shadow(0 0 6px var(--tone)) }

button:not(.primary, .ghost, .danger) { border: 1px solid var(--rule); background: var(--raised); color: var(--ink) }
button:not(.primary, .ghost, .danger):enabled:hover { border-color: var(--faint) }

.chips { display: flex; flex-wrap: wrap; align-items: center; gap: 0.375rem }
.chips button { min-height: 1.875rem; padding: 0 0.5rem; font-size: 0.8125rem }

#smudges { gap: 0.25rem }
#smudges button { padding: 0 0.25rem; font-size: 0.75rem; min-width: 2.5rem }
.chips button.lead:enabled { color: var(--beam) }
.chips h2 { margin-right: 0.375rem }
.chips button[aria-pressed=true] { border-color: var(--gold); background: var(--gold); color: var(--night) }

.moon-0 { --moon: #c9a2ff }
.moon-1 { --moon: #ffab5e }
.moon-2 { --moon: #6fb7ff }
.moon-3 { --moon: #ff9ad5 }

.study { display: grid; align-content: start; gap: 0.5rem; min-height: 6.5rem }

.tiles { display: grid; grid-template-columns: repeat(5, minmax(0, 1fr)); gap: 0.3125rem }
.tiles button { display: grid; justify-items: center; gap: 0.1875rem; height: auto; padding: 0.4375rem 0; line-height: 1.15 }
.tiles b { font-size: 0.9375rem }
.tiles span, .tiles em { font-size: 0.75rem; font-style: normal }
.tiles button[aria-pressed=true] { box-shadow: 0 0 0 1.5px var(--moon); background: color-mix(in srgb, var(--moon) 20%, var(--panel)) }
.tiles .ruled-out :is(b, span) { color: var(--faint); text-decoration: line-through }
.tiles .ruled-out .beats { filter: grayscale(1); opacity: 0.5 }

.beats { width: 48px; height: 16px; fill: var(--gold) }
.beats path { stroke: var(--faint); stroke-width: 0.75 }
.moon-beat { fill: var(--moon) }

.moon { display: grid; gap: 0.375rem; padding: 0.25rem; border: 1px solid var(--rule); border-radius: 0.625rem }
.at-risk { color: var(--bad) }
.moon.held { border-color: var(--moon) }
.moon > .ghost { justify-content: start; gap: 0.5rem; padding-inline: 0.375rem; color: var(--ink); background: none; opacity: 1 }
.moon > .ghost b + small { margin-left: auto }
.token { display: grid; place-content: center; width: 1.5rem; height: 1.5rem; border: 1.5px dashed var(--moon); border-radius: 50%; color: var(--moon); font-size: 0.75rem; font-style: normal }
.token.named { border-style: solid; color: var(--night); background: var(--moon) }

#predictions button { opacity: 1 }
#predictions span, #predictions em { color: var(--faint) }
#predictions :enabled em { color: var(--beam); font-weight: 600 }
#predictions .matched { --tone: var(--good) }
#predictions .refuted { --tone: var(--bad) }
#predictions :is(.matched, .refuted) { border-color: transparent; background: color-mix(in srgb, var(--tone) 13%, var(--panel)) }
#predictions :is(.matched, .refuted) em { color: var(--tone) }

#lessons p { color: var(--ink); font-size: 0.875rem; line-height: 1.45 }

.ending h2 { outline: none; color: var(--gold); font-size: 1.625rem; text-align: center }
.ending footer { display: grid; grid-template-columns: 1fr 1fr; gap: 0.5rem; margin-top: 0.25rem }
#log :is(th, td) { padding-inline: 0.5rem; background: none }
#log .unreached { color: var(--faint) }
.ending > button { margin-top: 0.25rem }
#stars { display: grid; grid-template-columns: repeat(3, 1fr); gap: 1.25rem; margin: 0; padding: 0 0.5rem; list-style: none }
#stars li { margin: 0; color: var(--faint); font-size: 0.8125rem; line-height: 1.25; text-align: center }
#stars b { display: block; font-size: 2.25rem; font-weight: 400 }
#stars .earned { color: var(--ink) }
#stars .earned b { color: var(--gold); text-shadow: 0 0 18px #e9c98b80 }

@media (prefers-reduced-motion: no-preference) {
  #stars .earned b { animation: kindle 0.6s backwards }
  #stars .earned:nth-child(2) b { animation-delay: 0.3s }
  #stars .earned:nth-child(3) b { animation-delay: 0.6s }
}

@keyframes kindle { from { opacity: 0; scale: 2 } }

/* Dialogs */

dialog { border: 1px solid var(--rule); color: var(--ink); background: var(--panel) }
dialog h2 { font-family: var(--font-heading); font-size: 1.5rem; font-weight: 400 }

.help { width: min(35rem, 100vw - 1.5rem); max-width: none }
.help h2 { outline: none }
.help p { color: var(--ink) }
.help li + li { margin-top: 0.375rem }
.help :is(li, p) b { color: var(--gold) }
#example > div { display: grid; justify-items: center; gap: 0.125rem; padding: 0.375rem 0; border-radius: 0.375rem; background: var(--raised) }

.levels { display: grid; grid-template-columns: 1fr 1fr; gap: 0.625rem }
.tours { display: grid; gap: 0.625rem; margin-top: 0.625rem }
.levels button, #grand-tour { display: grid; justify-items: center; gap: 0.25rem; height: auto; padding: 1rem 0.25rem }
.levels b, #grand-tour b { font-family: var(--font-heading); font-size: 1.375rem; font-weight: 400 }
.best { color: var(--gold); font-size: 1.125rem; letter-spacing: 0.1em }
#best-tour { color: var(--gold) }
.beads { display: flex; gap: 0.375rem; margin-bottom: 0.25rem }
.beads i { width: 1.125rem; height: 1.125rem; border-radius: 50%; background: radial-gradient(circle at 28% 35%, #fff, var(--moon) 40%, var(--night)) }

/* Small screens */

@media (max-width: 860px) {
  .observatory { display: flex; flex-direction: column; height: auto; min-height: 100dvh }
  .stage { height: min(64vw, 340px) }
  .stage nav { gap: 0 }
  .stage nav button { padding-inline: 0.5rem }
  .stage > header { inset: 0.625rem 0.5rem auto 1rem }
  .stage h1 { font-size: 1.0625rem }
  .coach { min-height: 6.25rem; padding-inline: 1rem; font-size: 0.875rem }
  aside { flex: 1; border-top: 1px solid var(--rule); border-left: 0 }
}

/* If there's room, the chart stays in view while the notebook scrolls under it. */
@media (max-width: 860px) and (min-height: 600px) {
  .chart { position: sticky; top: 0; z-index: 1; padding-top: 0.25rem; background: var(--night); box-shadow: 0 1px var(--rule) }
  aside :is(button, h2) { scroll-margin-top: 20rem }
}

/* High-contrast themes */

/* Whatever is picked takes the theme's highlight. The other buttons name their colors too, or else
   Chromium leaves their text painted as it was before they were picked or disabled. */
@media (forced-colors: active) {
  aside button { --text: ButtonText }
  aside button:disabled { --text: GrayText }
  aside button[aria-pressed=true] {
    --text: HighlightText;
    --moon: HighlightText;
    forced-color-adjust: none;
    border-color: Highlight !important;
    outline-color: CanvasText;
    background: Highlight !important;
    box-shadow: none !important;
  }
  aside button, aside button * { color: var(--text) !important }
  aside [aria-pressed=true] .beats { fill: var(--text) }
}
