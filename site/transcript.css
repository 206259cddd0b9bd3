/* An interview's questions and answers, and the forms that they're typed in. */
.speech { margin: 0; font-family: var(--font-story); font-size: 1.1rem; line-height: 1.55; white-space: pre-wrap; overflow-wrap: anywhere }
.speech:dir(rtl) { font-size: 1.25rem }
p.question { font-weight: 700 }
.said p { max-width: none }
.said { display: grid; align-content: start; gap: .35rem; min-width: 0 }
.unfold { justify-self: start; font-size: .9rem }
@media screen {
  .folded { display: -webkit-box; -webkit-box-orient: vertical; -webkit-line-clamp: 3; overflow: hidden }

  /* The text overflows at the top, where it fades to show that there's more. */
  .folded-to-end { display: flex; flex-direction: column; justify-content: flex-end; max-height: 5.1rem; overflow: hidden; mask-image: linear-gradient(transparent, black 1.5rem) }
}

.exchange { display: grid; grid-template-columns: 1.75rem minmax(0, 1fr) 12rem; gap: .5rem 1.5rem; width: 100%; margin: 0; padding-block: 1.1rem; outline: none; border-bottom: 1px solid var(--border) }
.question-number { padding-top: .25rem; color: var(--muted-foreground); font-variant-numeric: tabular-nums; text-align: end }
.margin { display: flex; flex-direction: column; align-items: start; gap: .3rem; padding-top: .2rem; font-size: .9rem }
.tools { display: flex; margin-inline-start: -.4rem; color: var(--muted-foreground) }

.ruling { display: grid; gap: .15rem; margin-top: .35rem; padding: .5rem .75rem; border-inline-start: 3px solid var(--primary-text); background: var(--muted); font-size: .9rem }
.ruling.lapsed { border-inline-start: 3px dashed var(--muted-foreground) }
.ruling p { max-width: none; margin: 0 }
.ruling-form { max-width: none }
.ruling-form .said { padding-bottom: .75rem; border-bottom: 1px solid var(--border) }

.pair-editor { grid-column: 2 / -1 }
.pair-editor, .composer { max-width: none }
.composer { margin-top: 1.5rem }
.privacy { display: flex; align-items: center; gap: .4rem; margin-inline-end: auto; order: -1 }
textarea.question { min-height: 2.6rem; resize: none }
textarea.answer { min-height: 7rem; max-height: 60vh }
.answer-hint { display: flex; flex-wrap: wrap; gap: 0 .75rem; margin-top: .35rem }
.answer-hint output { color: var(--foreground); font-weight: 600 }
.keys { display: flex; flex-wrap: wrap; gap: .25rem; margin-top: .5rem }
.keys button { width: 2.4rem; height: 2.4rem; padding: 0; font-family: var(--font-story); font-size: 1.3rem; font-weight: 400 }

dialog.roomy { width: 44rem }
.reordered { flex: 1 }

/* The text and its preview each scroll by themselves, so that the buttons stay in reach. */
dialog.paste { width: 64rem }
dialog.paste form { display: grid; grid-template: auto minmax(0, 1fr) auto / repeat(2, minmax(0, 1fr)); gap: 1rem 2rem; height: clamp(26rem, 100dvh - 8rem, 44rem); max-width: none }
dialog.paste form > :not(.stack) { grid-column: 1 / -1 }
dialog.paste .stack { display: flex; flex-direction: column; gap: .5rem; min-height: 0 }
dialog.paste [role=status] { font-weight: 600 }
textarea.pasted { flex: 1; min-height: 0; max-height: none; field-sizing: fixed; resize: none; unicode-bidi: plaintext }
.preview { flex: 1; min-height: 0; margin: 0; padding: 0; overflow-y: auto; border-top: 1px solid var(--border); list-style: none }
.preview li[dir] { display: grid; grid-template-columns: 1.75rem minmax(0, 1fr); gap: .75rem; margin: 0; padding: .6rem .25rem; border-bottom: 1px solid var(--border) }

@media (max-width: 44rem) {
  .exchange { grid-template-columns: 1.25rem minmax(0, 1fr); column-gap: .75rem }
  .margin { grid-column: 2; flex-flow: row wrap; align-items: center; gap: .3rem .75rem }
  .tools { margin-inline-start: auto }
  dialog.paste form { grid-template: auto minmax(0, 2fr) minmax(0, 3fr) auto / minmax(0, 1fr); gap: .75rem; height: max(32rem, 100dvh - 6rem) }
  dialog.paste .muted { font-size: .85rem }
}

@media print { .composer, .tools, .transcript-toolbar, .unfold { display: none } }
