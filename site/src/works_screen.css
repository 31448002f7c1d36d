input[type=search] { flex: 0 1 22rem }

.works { display: grid; grid-template-columns: repeat(auto-fill, minmax(min(100%, 16rem), 1fr)); gap: 1.25rem; padding: 0; list-style: none }
.works li { position: relative; display: flex; flex-direction: column; margin: 0; overflow: hidden; border: 1px solid var(--border); border-radius: .75rem; background: var(--card) }
.works li:hover { border-color: var(--primary) }
.works h2 { margin-bottom: .15rem; font-size: 1.25rem; overflow-wrap: anywhere }
.works a { color: inherit; text-decoration: none }
.works a::after { content: ""; position: absolute; inset: 0 }
.words p { margin: 0 }
.words { flex: 1; padding: 1rem }
.remaining { --bar-height: .6rem; display: grid; gap: .5rem; padding: 0 1rem 1rem }
