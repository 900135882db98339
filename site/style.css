@import "stet/look";
@import "./published.css";

@palette { color: #0f6b6b; gray: warm }

:root { --font-size: 14px; --radius: 8px }

/* The frame */

.app { display: flex; flex-direction: column; height: 100dvh }

.top-bar { display: flex; gap: 8px 24px; align-items: center; min-height: 54px; padding: 0 16px; border-bottom: 1px solid var(--border); background: var(--card) }
.top-bar .brand { display: flex; gap: 8px; align-items: center; margin: 0; font: 700 21px Charter, Georgia, serif }
.top-bar .actions { display: flex; gap: 6px; align-items: center; margin-left: auto }

.top-bar .main-actions { margin-left: -12px }
.top-bar [role=tablist] { align-self: stretch; margin: 0; border: 0; box-shadow: none }
.top-bar [role=tab] { height: auto }
.count-badge { min-width: 18px; padding: 0 5px; border-radius: 9px; background: #f6cf78; color: #432b02; font-size: 12px; font-weight: 700; line-height: 18px }
.screen { display: flex; flex: 1; flex-direction: column; min-height: 0; margin: 0; padding: 0; overflow-y: auto; outline: none }

.banner { display: flex; flex-wrap: wrap; gap: 6px 12px; align-items: center; justify-content: center; margin: 0; padding: 7px 16px; border-bottom: 1px solid var(--border); background: color-mix(in srgb, var(--primary) 9%, var(--card)) }
.banner.danger { background: color-mix(in srgb, var(--destructive) 12%, var(--card)) }

/* The builder: an outline, the page on a desk, and an inspector */

.builder { display: grid; flex: 1; grid-template-columns: 264px minmax(0, 1fr) 336px; min-height: 0 }
.builder > * { overflow-y: auto }

.outline { padding: 4px 12px 20px; border-right: 1px solid var(--border); background: var(--card) }
.outline h2 { margin: 16px 6px 6px; color: var(--muted-foreground); font-size: 11.5px; font-weight: 650; letter-spacing: .07em; text-transform: uppercase }
.outline-row { display: flex; gap: 8px; align-items: center; width: 100%; min-width: 0; padding: 7px 8px; border-radius: 6px; text-align: left }
.outline-row:hover { background: var(--muted) }
.outline-row[aria-current=true] { background: color-mix(in srgb, var(--primary) 13%, var(--card)); color: var(--primary-text) }
.outline-row .row-name { flex: 1; overflow: hidden; text-overflow: ellipsis; white-space: nowrap }
.outline-row > svg { flex: none; color: var(--muted-foreground) }
.outline ul { gap: 1px }
.outline li { gap: 0; min-width: 0; min-height: 0; padding: 0; border-color: transparent }
.outline li .outline-row { flex: 1 1 0; width: auto }
.outline > .outline-row { padding-left: 41px }
.adders { display: grid; grid-auto-flow: dense; grid-template-columns: 1fr 1fr; gap: 6px }
.adders button { justify-content: start; padding-inline: 8px }
.adders small { grid-column: 1 / -1; order: 1; color: var(--muted-foreground) }

.desk { padding: 24px; background: light-dark(#e9e7e0, #17191a) }
.desk .published { border-radius: 3px; box-shadow: 0 1px 2px #0002, 0 10px 30px #0001 }
.pickable { position: relative; border-radius: 1px; outline: 2px solid transparent; outline-offset: 8px; scroll-margin: 32px; cursor: pointer }
.pickable:hover { outline-color: #0f6b6b33 }
.pickable.is-selected { outline-color: #0f6b6b }

.broken { height: 100%; padding: 14px 16px; border: 1.5px dashed #c2412d; border-radius: 6px; background: #fdf1ed; font-size: 15px }
.broken h2 { margin: 2px 0; color: inherit; font: 700 19px/1.25 var(--serif) }
.broken p { margin: 0 }
.broken small { color: var(--soft-ink) }
.flag { display: flex; gap: 5px; align-items: center; color: #ab3320; font-size: 12px; font-weight: 700; letter-spacing: .06em; text-transform: uppercase }

.notice { margin-bottom: 12px; padding: 10px 12px; border-radius: 6px; background: #fdf3dc; font-size: 14px; line-height: 1.35 }
.notice .flag { margin: 0; color: #86560a }
.notice ul { margin: 3px 0 8px; padding: 0; list-style: none }
.notice button { background: #fff; box-shadow: 0 0 0 1px #d9a441 }

.attention { max-width: 880px; margin: 0 auto 20px; padding: 16px 20px; border-top: 4px solid #d9a441; border-radius: 6px; background: var(--card); box-shadow: 0 1px 2px #0002 }
.attention h2 { margin: 0 0 10px; font-size: 16px }
.attention-list { display: grid; gap: 7px; margin: 0; padding: 0; outline: none; list-style: none; overflow-wrap: anywhere }
.attention-list li { display: flex; gap: 8px; margin: 0 }
.attention-list li > :is(svg, .status-icon) { flex: none; margin-top: 3px }
.attention-list .link { text-align: left; white-space: normal }
.attention-list small { margin-left: 8px; color: var(--muted-foreground) }
.attention-list .vanished { flex-wrap: wrap; align-items: center; margin-bottom: 4px; padding: 10px 12px; border-radius: 6px; background: color-mix(in srgb, var(--destructive) 9%, var(--card)) }
.vanished p { margin: 0 }
.vanished .lost-setting { flex-basis: 100%; font-size: 13px }
.vanished select { flex: 1 1 120px; width: auto; min-width: 0 }
.status-icon { display: flex }

.inspector { display: flex; flex-direction: column; gap: 16px; padding: 10px 18px 28px; border-left: 1px solid var(--border); outline: none; background: var(--card) }
.inspector > header { display: flex; gap: 6px; align-items: center; min-height: 36px; margin-bottom: -6px }
.inspector h2 { display: flex; flex: 1; gap: 8px; align-items: center; margin: 0; font-size: 16px }
.inspector p { margin: 0 }
.closes-inspector { display: none }

/* On a narrow screen, the page scrolls as one, and the inspector slides over its lower half. */
@media (width < 980px) {
  .app { height: auto; min-height: 100dvh }
  .builder { display: flex; flex-direction: column }
  .builder > * { overflow-y: visible }
  .outline { order: 1; border-right: 0 }
  .desk { padding: 12px 8px }
  .builder:has(.inspector.is-open) .outline { padding-bottom: 56dvh }
  .pickable { scroll-margin-bottom: 57dvh }
  .inspector { position: fixed; z-index: 2; inset: auto 0 0; height: 55dvh; overflow-y: auto; border: 0; border-radius: 14px 14px 0 0; box-shadow: 0 -4px 24px #0004 }
  .inspector:not(.is-open) { display: none }
  .inspector > header { position: sticky; z-index: 1; top: -10px; padding-block: 6px; background: var(--card) }
  .closes-inspector { display: inline-flex }
}

/* The inspector's fields */

.inspector :is(label, legend) { font-weight: 600 }
.inspector :is(small, select, input, textarea), .inspector .tick { font-weight: 400 }
.inspector fieldset { min-width: 0; margin: 0; padding: 0; border: 0 }
.inspector select { width: 100% }
.inspector legend { margin-bottom: 6px; padding: 0 }
.pair { display: grid; grid-auto-columns: minmax(0, 1fr); grid-auto-flow: column; gap: 10px; align-items: end }
.pair .tick { padding-bottom: 8px }
.comparison small { display: block; margin-top: 4px; color: var(--muted-foreground); line-height: 1.35 }
.filter { display: grid; gap: 6px }
.filter .pair { grid-template-columns: minmax(0, 1fr); grid-auto-columns: 96px }
.filter .setting { font-size: inherit }
.filter .multi-select input { min-width: 12ch }
.filter .has-one .chip { padding-inline: 8px }
.filter .has-one .chip-remove { display: none }
@media (pointer: coarse) { .filter .chip-remove { min-width: 36px; min-height: 36px } }
.ticks { display: grid; gap: 6px }

.choices { display: grid; gap: 5px }
.choice { display: grid; grid-template-columns: auto 1fr auto; gap: 1px 9px; align-items: center; padding: 7px 10px; border: 1px solid var(--border); border-radius: var(--radius); cursor: pointer }
.choice input { grid-area: 1 / 1 }
.choice b { grid-area: 1 / 2; font-weight: 600 }
.choice svg { grid-area: 1 / 3 }
.choice small { grid-area: 2 / 2 / 3 / 4; margin: 0; padding: 0; color: var(--muted-foreground); line-height: 1.35 }
.choice:has(:checked) { border-color: var(--primary); background: color-mix(in srgb, var(--primary) 8%, var(--card)) }
.choice.is-refused { border-style: dashed; background: var(--muted); color: var(--muted-foreground); opacity: 1; cursor: not-allowed }
.choice.is-refused:has(:checked) { border-color: var(--destructive) }

.account { padding-block: 14px; border-block: 1px solid var(--border) }
.account h3 { margin: 0 0 6px; font-size: 14px }
.account progress { display: block; width: 100% }
.account ul { margin: 0; padding: 0; list-style: none }
.account li { margin-top: 6px }
.account .link { margin-top: 8px }
.account small { color: var(--muted-foreground) }

/* The screens that are read from top to bottom */

.sheet { display: flex; flex-direction: column; gap: 12px; width: min(100%, 1040px); margin: 0 auto; padding: 28px 16px 48px }
.sheet > header { display: flex; flex-wrap: wrap; gap: 12px; align-items: center; justify-content: space-between }
.sheet h1 { margin: 0; font: 700 28px/1.2 Charter, Georgia, serif }
.sheet.rows { width: min(100%, 1320px) }
.sheet p { margin: 0 }

.kind-guide { display: grid; grid-template-columns: repeat(auto-fit, minmax(140px, 1fr)); gap: 10px 16px; margin: 8px 0 }
.kind-guide dd { margin: 4px 0 0; color: var(--muted-foreground); font-size: 12.5px; line-height: 1.35 }

.column-card { display: grid; grid-template-columns: 240px minmax(0, 1fr); gap: 10px 24px; padding: 16px 18px; border: 1px solid var(--border); border-radius: 10px; background: var(--card) }
.column-card.is-unconfirmed { border-color: #d9a441; box-shadow: inset 4px 0 #d9a441 }
.column-card h2 { margin: 0; font-size: 16px }
.column-name { display: flex; flex-direction: column; gap: 3px; align-items: start; overflow-wrap: anywhere }
.column-name button { margin-top: 6px }
.confirmed { display: flex; gap: 4px; align-items: center; color: var(--primary-text); font-size: 13px }
.column-role { display: grid; gap: 9px }
.column-role .segmented { flex-wrap: wrap; justify-self: start }
.column-role .segmented [aria-pressed=true] { background: var(--primary); color: var(--primary-foreground) }
.formula { display: flex; flex-wrap: wrap; gap: 8px; align-items: end }
.formula label { flex: 1 1 150px; font-size: 13px }
.formula span { padding-bottom: 4px; font-size: 20px }
.agreement { font-size: 13px }
.setting { display: grid; gap: 4px; min-width: 0; font-size: 13px }
.setting small { color: var(--muted-foreground) }
.setting .multi-select { max-height: 10lh; overflow-y: auto }
.column-words { display: flex; gap: 8px }
.column-words input { flex: 1; min-width: 0 }
.column-words input + input { flex: 0 0 110px }

/* On a phone, the top bar takes two rows. */
@media (width < 720px) {
  .top-bar { display: grid; grid-template-columns: auto 1fr auto; gap: 0; padding: 8px 12px 0 }
  .top-bar .brand { grid-area: 1 / 1; font-size: 19px }
  .top-bar .brand svg { display: none }
  .top-bar .main-actions { grid-area: 1 / 2 / 2 / 4; margin-left: auto }
  .top-bar .actions:not(.main-actions) { grid-area: 2 / 3; gap: 0 }
  .top-bar [role=tablist] { grid-area: 2 / 1 / 3 / 3; gap: 14px; min-height: 42px }
  .column-role .segmented { display: grid; grid-template-columns: repeat(3, 1fr); justify-self: stretch; height: auto }
  .column-card { grid-template-columns: minmax(0, 1fr); padding: 14px }
}

/* Dialogs */

dialog.paste { width: min(720px, 100vw - 24px); max-width: none }
.paste textarea { width: 100%; height: min(260px, 34dvh); field-sizing: fixed; font: 12.5px/1.5 ui-monospace, monospace; white-space: pre }
.paste .drop-zone { padding: 0; border: 0 }
dialog.not-ready { width: min(640px, 100vw - 24px); max-width: none }
:is(.paste, .not-ready) footer { display: flex; flex-wrap: wrap; gap: 8px; justify-content: end }
.paste footer > button:first-of-type { margin-right: auto }
.verdict { min-height: 4lh }
.verdict p { margin: 0 }
