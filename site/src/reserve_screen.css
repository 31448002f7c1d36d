.choices { gap: 1.5rem }
fieldset { padding: 0; border: 0 }
.lamps { display: grid; grid-template-columns: repeat(auto-fit, minmax(8rem, 1fr)); gap: .75rem }
.lamp { position: relative; display: flex; flex-direction: column; align-items: stretch; gap: .1rem; padding: .6rem; border: 1px solid var(--border); border-radius: .6rem; cursor: pointer }
.lamp:has(:checked) { border-color: var(--primary); box-shadow: 0 0 0 1px var(--primary); background: var(--selected) }
.lamp:has(:focus-visible) { outline: 2px solid var(--ring); outline-offset: 3px }

.glow { height: 3.5rem; margin-bottom: .5rem; border-radius: .35rem; background: radial-gradient(ellipse 70% 120% at 50% 0, rgb(255 222 150 / var(--strength)), transparent), #1d1512 }
.glow-dim { --strength: .25 }
.glow-low { --strength: .42 }
.glow-medium { --strength: .7 }
.glow-bright { --strength: 1 }
