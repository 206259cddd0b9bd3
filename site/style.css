@import "stet/look";
@import "./labels.css";
@import "./transcript.css";
@import "./findings.css";

/* The red of an archive's cloth bindings, on warm paper. */
@palette { color: #8a2f3c; gray: warm }

:root {
  /* Each of these has Hebrew letters with their points, or falls back to one that does. */
  --font-story: "Iowan Old Style", "Palatino Linotype", Georgia, "Frank Ruehl CLM", "Times New Roman", "Liberation Serif", serif;
  --font-heading: var(--font-story);
  --font-size: 15px;
  --background: light-dark(#fbf8f3, #191614);
}

h1, h2, h3 { font-family: var(--font-heading); overflow-wrap: anywhere }
h1 { font-size: 2rem }
h2 { font-size: 1.45rem }
h3 { font-size: 1.2rem }
.brand { font-family: var(--font-heading); font-size: 1.15rem }
.account { margin-inline-start: auto }
.short-form { max-width: 28rem }

.flow > section { padding-top: 1.5rem; border-top: 1px solid var(--border) }
.badge.info { background: light-dark(#e6ecfa, #26304d); color: light-dark(#2f4a92, #b3c5f5) }

/* These space what's in them by a gap, so it needs no margins of its own. A dialog is centered by its margins. */
:is(.cards > li, .findings > section, .comparison, .steps li, .kind-guide dd, .labeling > header, .welcome > header, .welcome > section, .home section) > :where(:not(dialog)) { margin-block: 0 }

.home { display: grid; grid-template-columns: minmax(0, 1fr) 21rem; gap: 2.5rem }
.home > div { display: grid; align-content: start; gap: 2.5rem; grid-template-columns: minmax(0, 1fr) }
.home section { display: grid; grid-template-columns: minmax(0, 1fr); gap: .75rem; margin: 0 }
.home section > :is(header, h2) { display: flex; align-items: center; justify-content: space-between; gap: 1rem; min-height: 2.25rem }

.cards { display: grid; grid-template-columns: repeat(auto-fill, minmax(min(19rem, 100%), 1fr)); gap: 1rem; padding: 0; list-style: none }
.cards:empty { display: none }
.cards > li { position: relative; display: flex; flex-direction: column; gap: .5rem; margin: 0; min-width: 0 }

.sign-in { width: 100%; max-width: 24rem; margin-inline: auto }
.signed-out { visibility: hidden }
.sign-in-again { width: 26rem; border: 0; background: none; box-shadow: none }
.sign-in-again[open] { display: grid; gap: 1rem }
.sign-in-again > .row { order: -1 }
.sign-in-again::backdrop { background: var(--background) }
fieldset[name=code] { display: contents }
.cards h3 a { color: inherit; text-decoration: none }
.cards h3 a::after { content: ""; position: absolute; inset: 0 }
.cards > li:has(h3 a:hover) { border-color: var(--primary-text) }
.cards > li > footer { display: flex; align-items: center; justify-content: space-between; gap: .75rem; margin-top: auto; padding-top: .25rem }
.list:empty { display: none }

.join-code { display: grid; gap: .15rem; color: var(--muted-foreground); font-size: .85rem }
.join-code code { padding: 0; border: 0; background: none; color: var(--foreground); font-size: 1.25rem; letter-spacing: .04em; user-select: all }
.class-counts button { margin-inline-start: .5rem; vertical-align: middle }
.share-out { margin-bottom: 1.25rem; padding-block: .75rem }

.welcome { display: grid; grid-template-columns: minmax(0, 1fr) 22rem; align-items: start; gap: 2rem 4rem; max-width: 72rem; margin-inline: auto; padding: clamp(1.5rem, 7vh, 5rem) 1.5rem }
.welcome > header { display: grid; gap: .5rem; font-size: 1.1rem }
.welcome h1 { font-size: clamp(2rem, 4.5vw, 3rem) }
.welcome .yiddish-title { justify-self: start; color: var(--primary-text); font-family: var(--font-story); font-size: 1.6rem }
.welcome .sign-in { grid-area: 1 / 2 / span 2 }
.welcome > section { display: grid; gap: 1rem; margin: 0; padding-top: 1.25rem; border-top: 1px solid var(--border) }
.welcome .length-chart { --plot-height: 10rem }
.welcome .said { min-height: 9rem; padding-inline-start: 3rem }
.refusal h1 { margin-top: 15vh; font-size: 1.6rem }

.steps { display: grid; grid-template-columns: repeat(auto-fit, minmax(min(16rem, 100%), 1fr)); gap: 1.5rem 2.5rem; padding: 0; list-style: none; counter-reset: step }
.steps li { display: grid; align-content: start; gap: .3rem; margin: 0; counter-increment: step }
.steps h3::before { content: counter(step) ". "; color: var(--primary-text) }

@media (max-width: 58rem) {
  .home, .welcome { grid-template-columns: minmax(0, 1fr) }
  .welcome .sign-in { grid-area: auto }
  .welcome .said { padding: 0 }
}
