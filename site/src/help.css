.help { width: min(44rem, 100vw - 1.5rem); max-width: none; font-size: 0.9375rem }
h3 { font-size: 1.0625rem }

figure { display: grid; justify-items: center; gap: 0.5rem; margin-inline: 0; padding: 0.875rem; color: var(--chalk); background: var(--slate); border-radius: 10px }
figure input { width: min(100%, 22rem); --primary: var(--gold) }
figcaption { color: inherit; font: italic 1.0625rem var(--font-heading) }
ol { display: flex; gap: 0.375rem; width: min(100%, 24rem); margin: 0; padding: 0; list-style: none }
li { flex: 1; margin: 0; padding: 0.625rem 0; color: var(--ink); background: var(--gold); border-radius: 7px; font-weight: 600; text-align: center; transition: background 0.3s; forced-color-adjust: none }
li.ruled-out { background: #a9b0a4; text-decoration: line-through 2.5px var(--red) }

.sides { display: grid; grid-template-columns: repeat(auto-fit, minmax(15rem, 1fr)); gap: 0.75rem 1.5rem }
.sides p { margin-top: 0.25rem }
.help :global(dl.shortcuts) { font-size: 0.8125rem }
