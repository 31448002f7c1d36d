@import "stet/look";

/* The colours are those of the court's coral and brass. */
@palette { color: #b23a22; gray: warm }

:root {
  --font-heading: "Iowan Old Style", "Palatino Linotype", Palatino, Georgia, serif;
  --font-size: 15px;
  --coral: light-dark(#b23a22, #e8735a);
  --brass: light-dark(#d19f32, #e0b654);
}

h1 { font-size: 2rem; overflow-wrap: anywhere }
h2 { font-family: var(--font-heading); font-size: 1.4rem }
nav .badge { background: var(--warning-soft); color: var(--warning) }
.brand { font-family: var(--font-heading); font-size: 1.2rem }

/* Coral is the custodians' colour on every screen, brass is that of research, and indigo that of spells. */
.custodian { --tone: var(--coral) }
.research { --tone: var(--brass) }
.spell { --tone: light-dark(#3f5199, #93a3e6) }
.unnamed { --tone: var(--input) }

.legend { display: flex; flex-wrap: wrap; gap: .25rem 1rem; font-size: .85rem; color: var(--muted-foreground) }
.legend span::before { content: ""; display: inline-block; width: .7em; height: .7em; margin-inline-end: .4em; border-radius: 50%; background: var(--tone, var(--accent)) }

.with-aside { display: grid; max-width: none; gap: 2rem; align-items: start; grid-template-columns: minmax(0, 1fr) }
.with-aside aside { --picture-shape: 4 / 3; --picture-radius: .75rem }
@media (min-width: 56rem) { .with-aside { grid-template-columns: minmax(0, 1fr) 23rem } }

.amount { font: 600 2rem/1.2 var(--font-heading) }

.fields { display: grid; grid-template-columns: repeat(auto-fit, minmax(9rem, 1fr)); gap: 1rem; align-items: start }

.facts { display: block }
.facts > div { display: flex; align-items: baseline; justify-content: space-between; gap: 1.5rem; padding-block: .55rem; border-top: 1px solid var(--border) }
.facts dt { color: var(--muted-foreground) }
.facts dd { margin: 0; text-align: end; overflow-wrap: anywhere }

/* Words that someone typed, which keep their line breaks. */
.typed { white-space: pre-line; overflow-wrap: anywhere }

/* A work's number comes last, so a table mustn't push it out of sight. */
td.work-name { min-width: 6rem; white-space: normal; overflow-wrap: anywhere }

/* A question may list what it's about, a line for each. */
dialog.confirm p { max-height: 50dvh; overflow-y: auto; white-space: pre-line }

.me { display: flex; align-items: center; gap: .5rem; color: inherit; text-decoration: none; line-height: 1.2 }
.me small { display: block; color: var(--muted-foreground) }

.sign-in { width: 100%; max-width: 24rem; margin-inline: auto }
.signed-out { visibility: hidden }
.sign-in-again { width: 26rem; border: 0; background: none; box-shadow: none }
.sign-in-again[open] { display: grid; gap: 1rem }
.sign-in-again > .row { order: -1 }
.sign-in-again::backdrop { background: var(--background) }
fieldset[name=code] { display: contents }
