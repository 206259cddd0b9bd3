/* The kinds of question, and the screen where they're labeled. */
.kind-open { --kind: light-dark(#1d7a6c, #5cc4b2) }
.kind-yes-or-no { --kind: light-dark(#a8690b, #e8b04f) }
.kind-leading { --kind: light-dark(#b8433f, #f0908a) }
.kind-follow-up { --kind: light-dark(#3d5ba9, #93acf0) }
.kind-none { --kind: light-dark(#7d756d, #9a928a) }

.kind { display: inline-flex; align-items: center; gap: .45rem; font-weight: 600; white-space: nowrap }
.kind-mark { display: inline-grid; flex: none; place-items: center; width: 1.25rem; height: 1.25rem; border-radius: 50%; background: var(--kind); color: var(--card); font-size: .7rem; font-weight: 700; line-height: 1; print-color-adjust: exact }
.kind-mark.kind-none { border: 1px dashed; background: none; color: var(--kind) }
.kind:has(.kind-none) { color: var(--muted-foreground); font-weight: 400 }

.reworded, .lapsed-count { display: block; font-weight: 400 }

.kind-guide { display: grid; grid-template-columns: repeat(auto-fit, minmax(min(14rem, 100%), 1fr)); gap: 1.1rem 2rem; margin: 0 }
.kind-guide > div { display: block }
.kind-guide dt { color: inherit }
.kind-guide dd { display: grid; gap: .15rem; margin: .2rem 0 0; font-size: .9rem }
.kind-guide dd .speech { font-size: 1rem; line-height: 1.35; text-align: left }

.labeling { display: grid; grid-template-columns: minmax(0, 1fr) 21rem; align-items: start; gap: 1rem 2.5rem; outline: none }
.labeling > header { grid-column: 1 / -1; display: grid; gap: .25rem }
.labeling aside { position: sticky; top: 4.5rem; max-height: calc(100dvh - 5.5rem); overflow: auto }
.labeling .shortcuts { display: grid; grid-template-columns: 1fr 1fr; gap: .3rem 2rem; margin: 0; padding-bottom: 1rem; border-bottom: 1px solid var(--border); font-size: .85rem }
.labeling .shortcuts > * { padding: 0; border: 0 }
.labeling-progress { display: flex; flex: 1; align-items: center; gap: 1rem }
.labeling-progress progress { flex: 1; min-width: 0 }
.labeling-progress p { display: flex; align-items: center; gap: .35rem; white-space: nowrap }
.labeling-progress.pinned { position: sticky; top: var(--look-bars); z-index: 1; padding-block: .6rem; background: var(--background) }

.to-label { display: grid; gap: .25rem; margin: 0; padding: 0; list-style: none }
.to-label > li { display: grid; grid-template-columns: 1.75rem minmax(0, 1fr); gap: .6rem 1rem; margin: 0; padding: .9rem 1rem .9rem .5rem; border: 1px solid transparent; border-radius: var(--radius); outline: none; scroll-margin-block: 8rem }
.to-label > li[aria-current] { border-color: var(--input); background: var(--card) }
.kind-choice, .decided { grid-column: 2; display: flex; flex-wrap: wrap; align-items: center; gap: .4rem }
.decided { gap: .75rem }
.kind-choice button { height: 2.1rem; padding-inline: .5rem .75rem }
.kind-choice button[aria-pressed=true] { border-color: var(--kind); background: var(--kind); color: var(--card) }
.kind-choice button[aria-pressed=true] .kind-mark { background: var(--card); color: var(--kind) }
.kind-choice button[aria-pressed=false] .kind-mark { background: color-mix(in srgb, var(--kind) 14%, transparent); color: var(--kind) }
.excerpt { overflow: hidden; white-space: nowrap; text-overflow: ellipsis }

@media (max-width: 58rem) {
  .labeling { grid-template-columns: minmax(0, 1fr) }
  .labeling aside, .labeling-progress.pinned { position: static; max-height: none }
}
