.set-aside { --tone: var(--coral) }
.open { --tone: var(--brass) }

.light-bar { display: flex; gap: 3px; height: var(--bar-height, 1.25rem); print-color-adjust: exact }
.portion { display: flex; flex-basis: 0; min-width: 4px; overflow: hidden; border-radius: 4px; background: var(--accent) }
.portion span { transition: width .2s }
.lit { background: var(--tone) }
.planned { background: repeating-linear-gradient(-45deg, var(--tone) 0 2px, transparent 2px 5px) }

.portions { display: flex; flex-wrap: wrap; justify-content: space-between; gap: .5rem 1rem }
.portions div { display: block }
.portions dt { color: var(--foreground) }
.portions dt::before { content: ""; display: inline-block; width: .6em; height: .6em; margin-inline-end: .45em; border-radius: 50%; background: var(--tone) }
.portions dd { margin: 0; color: var(--muted-foreground) }
.portions .open { text-align: end }
.portions strong { font-size: 1.4rem; color: var(--foreground) }
