main { display: grid; grid-template-columns: repeat(auto-fit, minmax(min(100%, 24rem), 1fr)); min-height: 100dvh }
.entrance { display: grid; align-content: center; padding: 1.5rem }

/* A lamp shines from above, and a string of coral beads runs along the bottom. */
.lamplight {
  display: grid;
  align-content: center;
  padding: clamp(3rem, 7vw, 6rem) clamp(1.5rem, 7vw, 6rem);
  color: #f3e7d3;
  background:
    radial-gradient(circle, #f08a63 0 2px, #b23a22 7px, transparent 8px) 0 calc(100% - 1rem) / 18px 18px repeat-x,
    radial-gradient(ellipse 80% 75% at 40% 0, #d19f3270, transparent),
    #24140f;
}
h1 { font-size: clamp(2.4rem, 5vw, 3.8rem); line-height: 1.1; color: inherit }
p { max-width: 28rem; font-size: 1.05rem }
.subtitle { margin-block: .25rem 1.5rem; font: italic 1.4rem var(--font-heading); color: #e9c877 }
