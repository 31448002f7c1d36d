section { padding: 0; border: 0 }
section h2 { margin-block: .75rem .5rem }
li { align-items: center }
.about { padding-inline-start: .6rem; border-inline-start: 3px solid var(--tone) }
.about a { color: inherit; text-decoration-color: var(--input) }
.about small { white-space: normal }
.outcome { display: grid; flex: none; justify-items: end }
