.month { display: grid; grid-template-columns: repeat(7, minmax(0, 1fr)); gap: 4px }
.weekday { padding-inline: .4rem; font-size: .8rem; color: var(--muted-foreground) }
.month a { display: flex; flex-direction: column; gap: 2px; min-height: 6.5rem; padding: .3rem; border-radius: .4rem; background: var(--muted); color: inherit; text-decoration: none }
.month a:hover { background: var(--secondary) }
.month a[aria-current] { box-shadow: inset 0 0 0 2px var(--primary) }
.month b { width: 1.6rem; border-radius: 50%; font-size: .85rem; font-weight: 500; line-height: 1.6rem; text-align: center }
.today b { background: var(--primary); color: var(--primary-foreground) }
.entry { overflow: hidden; padding: 1px .25rem; border-inline-start: 3px solid var(--tone); border-radius: 3px; background: color-mix(in srgb, var(--tone) 18%, var(--card)); font-size: .75rem; white-space: nowrap; text-overflow: ellipsis }

/* A phone has room only for a line for each viewing or spell. */
@media (max-width: 40rem) {
  .month a { min-height: 3.5rem }
  .entry { height: 4px; background: var(--tone); font-size: 0 }
}
