/* The chart of an interview, where its stories ended, the comparison of the kinds, and the longest run. */
:root { --run-stripes: repeating-linear-gradient(135deg, color-mix(in srgb, var(--foreground) 9%, transparent) 0 2px, color-mix(in srgb, var(--foreground) 3%, transparent) 2px 8px) }

.findings { display: grid; grid-template-columns: repeat(2, minmax(0, 1fr)); align-items: start; gap: 1.25rem; print-color-adjust: exact }
.findings > section { display: grid; grid-template-columns: minmax(0, 1fr); gap: 1rem; margin: 0; break-inside: avoid }
.findings > .through { grid-column: 1 / -1 }
.verdict, .ending-summary { font-size: 1.05rem }
.footnote { max-width: none; font-size: .85rem }

.length-chart { --headroom: 2rem; --plot-height: 14rem; display: grid; grid-template-columns: 2.5rem minmax(0, 1fr); gap: .75rem .5rem; margin: 0 }
.axis { position: relative; height: var(--plot-height); margin-top: var(--headroom); color: var(--muted-foreground); font-size: .75rem }
.axis span { position: absolute; right: 0; translate: 0 50% }
.plot-window { overflow-x: auto; scroll-margin-top: 3.4rem }
.plot { position: relative; display: grid; grid-auto-flow: column; grid-auto-columns: minmax(0, 1fr) }
.long .plot { grid-auto-columns: minmax(1.5rem, 1fr); min-width: min-content }
.backdrop { position: absolute; inset: var(--headroom) 0 auto; height: var(--plot-height) }
.backdrop i { position: absolute; inset-inline: 0; border-top: 1px solid var(--border) }
.run-band { position: absolute; top: calc(-1 * var(--headroom)); bottom: 0; border-top: 2px solid var(--muted-foreground); background: var(--run-stripes) }
.run-swatch { width: 1.5rem; height: 1.1rem; border-top: 2px solid var(--muted-foreground); background: var(--run-stripes) }
.column { position: relative; display: grid; grid-template-columns: 100%; justify-items: center; gap: .3rem; padding: var(--headroom) 0 .3rem; border-radius: .4rem; outline-offset: -2px }
.column:hover, .column[aria-pressed=true] { background: color-mix(in srgb, var(--kind) 13%, transparent) }
.column small { color: var(--muted-foreground); font-size: .75rem }
.column[aria-pressed=true] small { color: var(--foreground); font-weight: 700 }
.bar-room { display: flex; align-items: end; width: min(70%, 3rem); height: var(--plot-height) }
.bar { position: relative; display: block; background: var(--kind); print-color-adjust: exact }
.column .bar { flex: 1; min-height: 2px; border-radius: .25rem .25rem 0 0 }
.column.kind-none .bar { background: color-mix(in srgb, var(--kind) 40%, var(--card)) }
.bar b { position: absolute; bottom: 100%; left: 50%; translate: -50%; font-size: .72rem; font-weight: 600; white-space: nowrap }
.length-chart figcaption { grid-column: 1 / -1; display: flex; flex-wrap: wrap; justify-content: center; gap: .4rem 1.25rem; font-size: .85rem }
.length-chart figcaption .kind { font-weight: 400 }
.overview { grid-column: 1 / -1; color: var(--muted-foreground); font-size: .85rem }
.overview p { max-width: none; margin: .35rem 0 0 }
.whole { position: relative; height: 4.25rem; border-bottom: 1px solid var(--border) }
.whole > *, .whole .bar { position: absolute }
.whole .bars { inset: 1rem 0 0 }
.whole .bar { bottom: 0; min-width: 1.5px; min-height: 2px }
.whole .ending-mark { top: .1rem; translate: -50% }
.in-view { inset-block: 0; border: 1px solid var(--muted-foreground); border-radius: .25rem; background: var(--muted) }
.whole input { inset: 0; width: 100%; height: 100%; margin: 0; padding: 0; opacity: 0; cursor: pointer; appearance: none; touch-action: pan-y }
.whole input::-webkit-slider-thumb { width: 1px; height: 4.25rem; border: 0; appearance: none }
.whole input::-moz-range-thumb { width: 1px; height: 4.25rem; border: 0 }
.whole:has(:focus-visible) { outline: 2px solid var(--primary-text); outline-offset: 2px }
.chosen-pairs { display: grid; grid-template-columns: minmax(0, 1fr); gap: 1rem }
.chosen { display: grid; grid-template-columns: 11rem minmax(0, 1fr); gap: .5rem 1.25rem; padding-top: 1rem; border-top: 1px solid var(--border) }

.ending-mark { color: var(--foreground); font-size: .85rem; line-height: 1 }
.ending .ending-mark { width: 1.25rem; text-align: center }
.ending-count { display: flex; align-items: center; gap: .4rem }
.bar .ending-mark { position: absolute; bottom: calc(100% + 1.05rem); left: 50%; translate: -50% }
.findings > .endings { grid-column: 1 / -1; grid-template-columns: minmax(0, 1fr) 19rem; align-items: start; column-gap: 3rem }
.endings > hgroup { grid-column: 1 / -1 }
.ending-list, .tallies { display: grid; grid-template-columns: minmax(0, 1fr); gap: .6rem }
.ending-list > *, .tallies > * { margin: 0 }
.ending-list ol, .tallies ul { padding: 0; list-style: none }
.ending-list ol:empty, .tallies ul:empty { display: none }
.ending-list li, .tallies li { margin: 0; border-top: 1px solid var(--border) }
.ending-list button { display: grid; grid-template-columns: 1.75rem auto minmax(0, 1fr); align-items: center; gap: .15rem .75rem; width: 100%; padding: .55rem .4rem; text-align: start }
.ending-list button:hover { background: var(--muted) }
.ending-list .question-number { padding: 0 }
.ending-list .lengths { text-align: end }
.ending-list button .speech { grid-column: 2 / -1; max-width: none }
.ending-list .ruling { margin: 0 .4rem .6rem 2.9rem }
.tallies { max-width: 24rem }
.tallies h3 { font-size: 1.05rem }
.tallies li { display: flex; justify-content: space-between; gap: 1rem; padding-block: .55rem }
.tally { font-variant-numeric: tabular-nums }

.skyline { display: flex; flex: none; align-items: end; height: 4rem; border-bottom: 1px solid var(--border); overflow: hidden }
.skyline .bar { flex: 0 1 1.75rem; min-height: 2px; clip-path: inset(0 14% 0 0 round 2px 2px 0 0) }
.skyline .kind-none { opacity: .35 }
.cards > li > .skyline { margin-top: auto }
.cards > li > .skyline + footer { margin-top: 0 }

.comparison { display: grid; gap: 1rem }
.comparison ul, .longest-run ol { display: grid; gap: .75rem; margin: 0; padding: 0; list-style: none }
.comparison li { display: grid; grid-template-columns: 7.25rem minmax(0, 1fr) 4rem; align-items: center; gap: 0 .75rem; margin: 0 }
.track { height: 1.1rem; border-radius: .25rem; background: var(--muted) }
.track .bar { min-width: 2px; height: 100%; border-radius: inherit }
.figure { font-size: 1.3rem; font-variant-numeric: tabular-nums; line-height: 1.2; text-align: end }
.spread { grid-column: 2 / -1 }
.longest-run li { display: grid; grid-template-columns: 1.25rem auto minmax(0, 1fr) 4.25rem; align-items: baseline; gap: .6rem; margin: 0 }
.longest-run li small { text-align: end }

@media (max-width: 58rem) {
  .findings, .findings > .endings, .chosen { grid-template-columns: minmax(0, 1fr) }
  .chosen .margin { grid-column: auto }
  .length-chart { --plot-height: 11rem; grid-template-columns: 1.75rem minmax(0, 1fr) }
}

/* This leaves room on a phone for an ending's two pairs, under their bars. */
@media (max-width: 44rem) { .length-chart.long { --plot-height: 8.5rem } }

@media print {
  .long .plot { grid-auto-columns: minmax(0, 1fr); min-width: 0 }
  .overview { display: none }
}
