@import "stet/look";

@palette { color: #1f6b55; gray: warm }

:root {
  --font-heading: "Iowan Old Style", "Palatino Linotype", Palatino, Georgia, "Liberation Serif", serif;
  --wall: light-dark(#f1e8d6, #191b1a);
  --desk: light-dark(#ffffff, #2a2d2b);
  --slate: #1f3a34;
  --chalk: #f1f0e4;
  --paper: #fbf7ea;
  --ink: #2c2a26;
  --gold: #ffcf4d;
  --red: #d9402f;
  --sky: #8fd3f4;
}

:root, body { background: var(--wall) }

/* Whatever is scrolled into view has to clear the desk, which sticks to the bottom of the window. */
:root { scroll-padding: 1rem 0 9rem }

.school {
  /* A short window gets a narrower board, so that the desk under it stays in view. */
  max-width: clamp(68rem, 206dvh - 13rem, 100rem);
  margin: 0 auto;
  padding: 1rem 1.5rem 1.5rem;
}

h1, h2, h3 { font-family: var(--font-heading) }

.masthead {
  display: flex;
  flex-wrap: wrap;
  align-items: center;
  justify-content: space-between;
  gap: 0.75rem 1.5rem;
  margin-bottom: 1rem;
}

.masthead h1 { margin: 0; font-size: 2rem; line-height: 1.1; letter-spacing: -0.01em }
.masthead h1 em { color: light-dark(#b5321f, #ff8f7d) }
.masthead hgroup p { margin: 0; color: var(--muted-foreground) }

.blackboard {
  color: var(--chalk);
  background:
    radial-gradient(ellipse 40% 30% at 22% 28%, #ffffff0d, transparent),
    radial-gradient(ellipse 35% 40% at 78% 75%, #ffffff0a, transparent),
    var(--slate);
  border: 10px solid #a9743f;
  border-color: #b98350 #a9743f #8d5c2d;
  border-radius: 12px;
  box-shadow: inset 0 0 24px #0007, 0 6px 18px #0003;
}

.controls { display: flex; flex-wrap: wrap; align-items: center; gap: 0.5rem 1rem }
.choice { display: flex; align-items: center; gap: 0.5rem; font-weight: 500 }
.choice select { width: auto }

main { display: grid; grid-template-columns: minmax(0, 1fr) 21rem; gap: 1.125rem }

/* A drawn term's title may be one long word. */
dialog.confirm { overflow-wrap: anywhere }

@media (max-width: 64rem) {
  main { grid-template-columns: minmax(0, 1fr) }
}

@media (max-width: 44rem) {
  :root { scroll-behavior: smooth; scroll-padding: 4rem 0 14rem }
  .school { padding: 0.75rem 0.5rem }
  .masthead { gap: 0.5rem; margin: 0 0.25rem 0.75rem }
  .masthead h1 { font-size: 1.625rem }
  .controls { gap: 0.375rem 0.5rem }
  .blackboard { max-width: 28rem; margin: 0 auto; border-width: 5px }
}

/* In a window this small, the desk doesn't stick. */
@media (max-height: 19rem), (max-width: 17.5rem) {
  :root { scroll-padding: 1rem 0 }
}

/* A high-contrast theme takes backgrounds away, but leaves the chalk as it is. So whatever speaks
   by its color keeps its own, here and in the other sheets. */
.blackboard { forced-color-adjust: none }

@media (prefers-reduced-motion: reduce) {
  *, ::before, ::after { animation: none !important; transition: none !important; scroll-behavior: auto !important }
}
