section h2 { margin-block: .75rem .5rem }
time { flex: none; width: 4.5rem; padding-inline-start: .6rem; border-inline-start: 3px solid var(--tone); font-size: .75rem; line-height: 1.2; color: var(--muted-foreground) }
time b { display: block; font-size: 1.25rem; color: var(--foreground) }
section { padding: 0; border: 0 }
.result { display: grid; flex: none; justify-items: end }
li { align-items: center }
.summary a { color: inherit; text-decoration-color: var(--input) }
.summary small { white-space: normal }

/* In a list of one day's viewings, the date shrinks to its coloured line. */
.one-day time { width: 0; height: 2.5rem; overflow: hidden; padding: 0 }
