/* The window's scroll-padding, in style.css, leaves room for the desk at each of these sizes. */
.desk {
  position: sticky;
  bottom: 0;
  display: flex;
  flex-wrap: wrap;
  align-items: center;
  gap: 0.5rem 1.25rem;
  min-height: 6.5rem;
  outline: none;
  margin-top: 0.875rem;
  padding: 0.625rem 1.125rem;
  background: var(--desk);
  border-radius: 12px;
  box-shadow: 0 1px 4px #0002;
}

.captions { flex: 1 1 16rem; display: grid; align-items: center }
.captions > * { grid-area: 1 / 1 }
.spacer { visibility: hidden }
.buttons { display: grid; justify-items: end; gap: 0.375rem; --gap: 0.375rem }
.desk :global(h2) { margin: 0; font-size: 1.375rem }
.desk :global(p) { margin: 0.125rem 0 0; font-size: 0.95rem; line-height: 1.35 }

.thinking { animation: ponder 0.8s infinite alternate }

@keyframes ponder { to { opacity: 0.45 } }

@media (max-width: 44rem) {
  .desk { margin-top: 0.5rem; padding: 0.5rem 0.625rem; gap: 0.375rem; box-shadow: 0 0 12px #0005 }
  .buttons { display: flex; flex-wrap: wrap; gap: 0.25rem; --gap: 0.25rem }
  .desk :global(h2) { font-size: 1.125rem }
  .desk :global(p) { font-size: 0.875rem }
  .desk :global(button:not(.icon)) { padding-inline: 0.5rem }
  .desk :global(.ghost svg) { display: none }
}

/* A window this small has no room for a move beside the desk, so the desk scrolls with the page. */
@media (max-height: 19rem), (max-width: 17.5rem) {
  .desk { position: static }
}
