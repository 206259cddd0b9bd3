@import "stet/look";
@import "./labels.css";
@import "./transcript.css";
@import "./findings.css";

/* The red of an archive's cloth bindings, on warm paper. */
@palette { color: #8a2f3c; gray: warm }

:root {
  /* Each of these has Hebrew letters with their points, or falls back to one that does. */
  --font-story: "Iowan Old Style", "Palatino Linotype", Georgia, "Frank Ruehl CLM", "Times New Roman", "Liberation Serif", serif;
  --font-heading: var(--font-story);
  --font-size: 15px;
  --background: light-dark(#fbf8f3, #191614);
}

h1 { font-size: 2rem }
h2 { font-size: 1.4rem }
.brand { font-family: var(--font-heading); font-size: 1.15rem }
.brand svg { color: var(--primary-text) }
.account { margin-inline-start: auto }
.short-form { max-width: 28rem }

.cards { display: grid; grid-template-columns: repeat(auto-fill, minmax(min(19rem, 100%), 1fr)); gap: 1rem; padding: 0; list-style: none }
.cards:empty { display: none }
.cards > li { position: relative; display: flex; flex-direction: column; gap: .5rem; margin: 0; min-width: 0 }
.cards h3 { font-size: 1.2rem; overflow-wrap: anywhere }

.sign-in { width: 100%; max-width: 24rem; margin-inline: auto }
.signed-out { visibility: hidden }
.sign-in-again { width: 26rem; border: 0; background: none; box-shadow: none }
.sign-in-again[open] { display: grid; gap: 1rem }
.sign-in-again > .row { order: -1 }
.sign-in-again::backdrop { background: var(--background) }
fieldset[name=code] { display: contents }
.cards h3 a { color: inherit; text-decoration: none }
.cards h3 a::after { content: ""; position: absolute; inset: 0 }
.cards > li:has(h3 a:hover) { border-color: var(--primary-text) }
.cards footer { display: flex; align-items: center; justify-content: space-between; gap: .75rem; margin-top: auto; padding-top: .25rem }
.list:empty { display: none }

.join-code { display: grid; gap: .15rem; color: var(--muted-foreground); font-size: .85rem }
.join-code code { padding: 0; border: 0; background: none; color: var(--foreground); font-size: 1.25rem; letter-spacing: .04em; user-select: all }
.share-out { margin-bottom: 1.25rem; padding-block: .75rem }
