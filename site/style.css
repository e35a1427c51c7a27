@import "stet/look";

@palette { color: #1f6b55; gray: warm }

:root {
  --font-heading: "Iowan Old Style", "Palatino Linotype", Palatino, Georgia, "Liberation Serif", serif;
  --wall: light-dark(#f1e8d6, #191b1a);
  --desk: light-dark(#ffffff, #2a2d2b);
  --slate: #1f3a34;
  --chalk: #f1f0e4;
  --paper: #fbf7ea;
  --ink: #2c2a26;
  --gold: #ffcf4d;
  --red: #d9402f;
  --sky: #8fd3f4;
}

:root, body { background: var(--wall) }

/* Whatever is scrolled into view has to clear the desk, which sticks to the bottom of the window. */
:root { scroll-padding: 1rem 0 9rem }

.school {
  /* A short window gets a narrower board, so that the desk under it stays in view. */
  max-width: clamp(68rem, 206dvh - 13rem, 100rem);
  margin: 0 auto;
  padding: 1rem 1.5rem 1.5rem;
}

h1, h2, h3 { font-family: var(--font-heading) }

.masthead {
  display: flex;
  flex-wrap: wrap;
  align-items: center;
  justify-content: space-between;
  gap: 0.75rem 1.5rem;
  margin-bottom: 1rem;
}

.masthead h1 { margin: 0; font-size: 2rem; line-height: 1.1; letter-spacing: -0.01em }
.masthead h1 em { color: light-dark(#b5321f, #ff8f7d) }
.masthead hgroup p { margin: 0; color: var(--muted-foreground) }

.blackboard {
  color: var(--chalk);
  background:
    radial-gradient(ellipse 40% 30% at 22% 28%, #ffffff0d, transparent),
    radial-gradient(ellipse 35% 40% at 78% 75%, #ffffff0a, transparent),
    var(--slate);
  border: 10px solid #a9743f;
  border-color: #b98350 #a9743f #8d5c2d;
  border-radius: 12px;
  box-shadow: inset 0 0 24px #0007, 0 6px 18px #0003;
}

.desk {
  position: sticky;
  bottom: 0;
  display: flex;
  flex-wrap: wrap;
  align-items: center;
  gap: 0.5rem 1.25rem;
  min-height: 6.5rem;
  outline: none;
  margin-top: 0.875rem;
  padding: 0.625rem 1.125rem;
  background: var(--desk);
  border-radius: 12px;
  box-shadow: 0 1px 4px #0002;
}

.desk .captions { flex: 1 1 16rem; display: grid; align-items: center }
.desk .captions > * { grid-area: 1 / 1 }
.desk .spacer { visibility: hidden }
.desk h2 { margin: 0; font-size: 1.375rem }
.desk p { margin: 0.125rem 0 0; font-size: 0.95rem; line-height: 1.35 }
.desk .buttons { display: grid; justify-items: end; gap: 0.375rem; --gap: 0.375rem }
.desk .hinted { outline: 3px solid var(--gold); outline-offset: 1px }
.result {
  display: inline-block;
  margin-left: 0.375rem;
  padding: 0.1em 0.6em;
  color: var(--ink);
  background: var(--gold);
  border-radius: 1em;
  font: 700 0.9375rem var(--font-sans);
  vertical-align: 0.15em;
}

.result.lost { color: var(--foreground); background: var(--muted) }
.rehearsal { color: light-dark(#b5321f, #ff8f7d); font-style: italic }
.thinking { animation: ponder 0.8s infinite alternate }

@keyframes ponder { to { opacity: 0.45 } }

.controls { display: flex; flex-wrap: wrap; align-items: center; gap: 0.5rem 1rem }
.choice { display: flex; align-items: center; gap: 0.5rem; font-weight: 500 }
.choice select { width: auto }

main { display: grid; grid-template-columns: minmax(0, 1fr) 21rem; gap: 1.125rem }

/* A drawn term's title may be one long word. */
dialog.confirm { overflow-wrap: anywhere }

@media (max-width: 64rem) {
  main { grid-template-columns: minmax(0, 1fr) }
}

@media (max-width: 44rem) {
  :root { scroll-behavior: smooth; scroll-padding: 4rem 0 14rem }
  .school { padding: 0.75rem 0.5rem }
  .masthead { gap: 0.5rem; margin: 0 0.25rem 0.75rem }
  .masthead h1 { font-size: 1.625rem }
  .controls { gap: 0.375rem 0.5rem }
  .blackboard { max-width: 28rem; margin: 0 auto; border-width: 5px }
  .desk { margin-top: 0.5rem; padding: 0.5rem 0.625rem; gap: 0.375rem; box-shadow: 0 0 12px #0005 }
  .desk h2 { font-size: 1.125rem }
  .desk p { font-size: 0.875rem }
  .desk .buttons { display: flex; flex-wrap: wrap; gap: 0.25rem; --gap: 0.25rem }
  .desk button:not(.icon) { padding-inline: 0.5rem }
  .desk .ghost svg { display: none }
}

/* A window this small has no room for a move beside the desk, so the desk scrolls with the page. */
@media (max-height: 19rem), (max-width: 17.5rem) {
  :root { scroll-padding: 1rem 0 }
  .desk { position: static }
}

/* A high-contrast theme takes backgrounds away, but leaves the chalk as it is. So whatever speaks
   by its color keeps its own, here and in the other sheets. */
.blackboard, .result { forced-color-adjust: none }

@media (prefers-reduced-motion: reduce) {
  *, ::before, ::after { animation: none !important; transition: none !important; scroll-behavior: auto !important }
}
