/* The published page. The editor's preview uses this sheet, and the exported file carries a copy. */

.published {
  --ink: #1d2a2e;
  --soft-ink: #5a686c;
  --rule: #dfdcd3;
  --paper: #fffefb;
  --accent: #0f6b6b;
  --tint: #edf4f1;
  --serif: Charter, "Bitstream Charter", "Iowan Old Style", Georgia, serif;
  container: published / inline-size;
  box-sizing: border-box;
  max-width: 880px;
  margin: 0 auto;
  padding: clamp(20px, 4vw, 52px);
  background: var(--paper);
  color: var(--ink);
  color-scheme: light;
  font: 16px/1.5 system-ui, sans-serif;
  overflow-wrap: anywhere;
  print-color-adjust: exact;
}

/* The preview mustn't pick up the editor's styles, which the exported file won't have. */
.published :where(.pb-masthead, .pb-block) :where(h1, h2, p, b, ol, li, footer, details, summary, table, thead, tbody, tr, th, td) {
  all: revert;
  margin: 0;
  padding: 0;
}

/* The masthead, and what all blocks share */

.published .pb-masthead { padding-bottom: 8px }
.published .pb-publisher { margin-bottom: 10px; color: var(--accent); font-size: 13px; font-weight: 650; letter-spacing: .09em; text-transform: uppercase }
.published .pb-masthead h1 { font: 700 clamp(30px, 6.4cqw, 46px)/1.1 var(--serif); letter-spacing: -.015em }
.published .pb-introduction { max-width: 38em; margin-top: 14px; font: 19px/1.5 var(--serif) }

.pb-blocks { display: flex; flex-wrap: wrap; gap: 40px 24px; margin-top: 28px }
.pb-blocks > * { flex: 1 1 100%; min-width: 0; break-inside: avoid }
.pb-blocks > .pb-headline-place { flex-basis: 150px }

.pb-block { padding-top: 14px; border-top: 1px solid var(--rule) }
.published .pb-block h2 { font: 700 23px/1.25 var(--serif) }
.published .pb-scope { color: var(--soft-ink); font-size: 14px }
.published .pb-caption { max-width: 40em; margin-top: 12px; font: 17px/1.45 var(--serif) }
.published .pb-block footer { margin-top: 10px; color: var(--soft-ink); font-size: 12.5px; line-height: 1.45 }
.published .pb-tally { color: var(--ink) }
.pb-change { font-size: 14px; line-height: 1.35 }
.pb-amount { font-weight: 650; font-variant-numeric: tabular-nums; text-align: right; white-space: nowrap }

/* A number stays on one line, and shrinks if it must to fit its --room. --digit is a digit's width in
   ems. A browser that can't measure that allows for a wide font. */
.pb-fitted b { --digit: .7; font-weight: inherit; font-size: min(1em, 2 * var(--room) / var(--half-digits) / var(--digit)); white-space: nowrap; text-rendering: geometricPrecision }
@supports (opacity: calc(1ch / 1em)) { .pb-fitted b { --digit: calc(1ch / 1em) } }

/* Headlines */

.pb-headline-place .pb-block { container-type: inline-size; border-top: 3px solid var(--accent) }
.published .pb-headline-place .pb-block h2 { font: 650 16px/1.3 system-ui, sans-serif }
.published .pb-number { --room: 100cqw; margin-top: 6px; color: var(--soft-ink) }
.pb-number .pb-fitted { color: var(--accent); font: 700 clamp(26px, 19cqw, 50px)/1.1 var(--serif) }
.published .pb-number b { letter-spacing: -.02em }
.published .pb-headline-place .pb-change { margin-top: 4px }
.published .pb-headline-place .pb-caption { font-size: 15px }

/* Rankings */

.published .pb-bars { --room: calc(100cqw - 44px); display: grid; grid-template-columns: fit-content(36%) 1fr auto; gap: 8px 14px; margin-top: 16px; font-size: 15px }
.published .pb-bars li { display: grid; grid-column: 1 / -1; grid-template-columns: subgrid; align-items: center }
.pb-bars .pb-change { grid-column: 2 / -1; margin: 2px 0 4px; color: var(--soft-ink); font-size: 13px }
.pb-bars svg { display: block; width: 100%; height: 22px }
.pb-bar, .pb-column { fill: var(--accent) }
.partial :is(.pb-bar, .pb-column) { fill-opacity: .45 }

.pb-shares { display: flex; flex-wrap: wrap; gap: 16px 44px; align-items: center; justify-content: center; margin-top: 16px }
.pb-ring { display: grid; width: 200px; place-items: center }
.pb-ring > * { grid-area: 1 / 1 }
.pb-ring svg { width: 100%; height: auto; rotate: -90deg }
.published .pb-ring p { --room: 124px; max-width: var(--room); color: var(--soft-ink); font-size: 13px; text-align: center }
.pb-ring .pb-fitted { display: block; color: var(--ink); font: 700 20px/1.2 var(--serif) }
.pb-slice { fill: none; stroke: var(--hue); stroke-width: 17 }
.published .pb-shares ol { --room: calc(100cqw - 110px); flex: 1 1 240px; font-size: 15px }
.published .pb-shares li { display: grid; grid-template-columns: auto 1fr auto 3.6em; gap: 10px; align-items: center; padding: 5px 0 }
.published .pb-shares li + li { border-top: 1px solid var(--rule) }
.pb-swatch { width: 12px; height: 12px; border-radius: 3px; background: var(--hue) }
.pb-share { color: var(--soft-ink); font-variant-numeric: tabular-nums; text-align: right }
.pb-hue-0 { --hue: #0f6b6b }
.pb-hue-1 { --hue: #e3a13b }
.pb-hue-2 { --hue: #33477a }
.pb-hue-3 { --hue: #c75b3f }
.pb-hue-4 { --hue: #82bfb2 }
.pb-hue-5 { --hue: #94628f }
.pb-hue-6 { --hue: #b8b4a8 }

/* Trends */

.pb-plot { padding: 34px 8px 32px 48px }
.pb-plot svg { display: block; width: 100%; height: 200px; overflow: visible }
.pb-plot text { fill: var(--soft-ink); font-size: 12px; text-anchor: middle; pointer-events: none }
.pb-plot .pb-tick { text-anchor: end }
.pb-grid { stroke: var(--rule); stroke-dasharray: 2 3 }
.pb-zero { stroke: var(--soft-ink) }
.pb-line { fill: none; stroke: var(--accent); stroke-width: 2.5; stroke-linejoin: round; vector-effect: non-scaling-stroke }
.pb-dot { fill: var(--accent); stroke: var(--accent); stroke-width: 1.5 }
.many .pb-dot { r: 2px }
.many .pb-point:last-child .pb-value { text-anchor: end; translate: 10px }
.partial .pb-dot, .pb-point:hover .pb-dot { r: 4px }
.partial .pb-dot { fill: var(--paper) }
.pb-slot { fill: transparent }
.pb-point:hover .pb-slot { fill: #0f6b6b14 }
.pb-plot :is(.pb-value, .pb-hover) { visibility: hidden; fill: var(--ink); stroke: var(--paper); stroke-width: 4; paint-order: stroke; font-weight: 650 }
.pb-point:hover text, .pb-point:last-child .pb-value { visibility: visible }
.pb-plot:has(.pb-point:hover) .pb-dates { visibility: hidden }

.published .pb-values summary { width: fit-content; color: var(--accent); font-size: 13px; cursor: pointer }
.published .pb-values summary::after { content: none }
.published .pb-values ol { margin-top: 8px; columns: 150px; column-gap: 28px; font-size: 13px }
.published .pb-values li { display: flex; flex-wrap: wrap; justify-content: space-between; padding: 2px 0; border-bottom: 1px solid var(--rule); break-inside: avoid }

/* Dictionaries */

.published .pb-dictionary { width: 100%; margin-top: 12px; border-collapse: collapse; font-size: 14.5px }
.published .pb-dictionary :is(th, td) { padding: 10px 18px 10px 0; border-bottom: 1px solid var(--rule); text-align: left; vertical-align: top }
.published .pb-dictionary thead th { padding-block: 6px; color: var(--soft-ink); font-size: 12px; font-weight: 600 }
.published .pb-dictionary :is(th:first-child, td:last-child) { width: 24% }
.pb-dictionary tr:has(.count, .snapshot, .rate) .pb-range { overflow-wrap: break-word }
.published :is(.pb-usage, .pb-gaps) { color: var(--soft-ink); font-size: 13px }
.pb-kind { padding: 1px 8px; border-radius: 9px; background: #eceae3; color: #4c5558; font-size: 12px; font-weight: 600 }
.pb-kind.date { background: #e4e9f7; color: #33477a }
.pb-kind.count { background: #ddefea; color: #0b5656 }
.pb-kind.snapshot { background: #fbecd0; color: #7a4e06 }
.pb-kind.rate { background: #f3e3f1; color: #74406f }

@container published (width >= 500px) {
  .pb-plot.few .pb-value { visibility: visible }
}

@container published (width < 500px) {
  .pb-dates text:nth-child(even) { display: none }
  .pb-bars .pb-change { grid-column: 1 / -1 }
  .published .pb-dictionary thead { display: none }
  .published .pb-dictionary tr { display: block; padding: 10px 0; border-bottom: 1px solid var(--rule) }
  .published .pb-dictionary tr :is(th:first-child, td, td:last-child) { display: block; width: auto; padding: 1px 0; border: 0 }
}
