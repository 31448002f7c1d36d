.strip { display: flex; gap: 1px; overflow: hidden; border-radius: .4rem }
.strip button { flex: 1; min-width: 0; height: 2.25rem; padding: 0; border: 0; border-radius: 0; box-shadow: none; background: var(--secondary) }
.strip button:nth-child(4n):not(:last-child) { margin-inline-end: 2px }
.strip button:hover { background: var(--accent) }
.strip button.taken { background: var(--input) }
.strip button.wanted { background: var(--primary) }
.strip button.taken.wanted { background: repeating-linear-gradient(-45deg, var(--primary) 0 3px, var(--foreground) 3px 6px) }
.hours { display: flex; justify-content: space-between; margin-block: .25rem .5rem; font-size: .8rem; color: var(--muted-foreground) }
