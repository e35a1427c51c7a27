/* The board sets the height, and the notebook scrolls within it. */
.notebook {
  height: 0;
  min-height: 100%;
  scroll-behavior: smooth;
  overflow-y: auto;
  padding: 11px 1rem 11px 2.25rem;
  color: var(--ink);
  color-scheme: light;
  font-size: 14px;
  line-height: 22px;
  background:
    linear-gradient(90deg, transparent 1.5rem, #e9a097 0 calc(1.5rem + 1.5px), transparent 0) local,
    linear-gradient(transparent 21px, #9cc2dd55 0) 0 11px / 100% 22px local,
    var(--paper);
  border-radius: 4px 12px 12px 4px;
  box-shadow: 0 1px 4px #0003;
}

/* The diary and the reasons are written on the same lines. */
.notebook :global(:is(h2, h3, p)) { margin: 0; line-height: 22px }
.notebook :global(h3) { margin-top: 22px; font-size: 1rem; font-style: italic; color: #b5321f }

/* A drawn term's title may be one long word. */
.notebook :global(h2) { font-size: 1.25rem; white-space: pre-wrap; overflow-wrap: anywhere }

.notebook header { margin-bottom: 22px }
.notebook footer p { margin-top: 22px }

/* The warning stays at the top as the notebook scrolls, and a reason with the focus has to clear it. */
.notebook:has(.unsaved) { scroll-padding-top: 88px }
.notebook .unsaved {
  position: sticky;
  top: -11px;
  z-index: 1;
  margin: -11px -1rem 11px -2.25rem;
  padding: 11px 1rem 9px 2.25rem;
  background: #fde3dc;
  border-bottom: 2px solid var(--red);
}

@media (max-width: 64rem) {
  .notebook { height: auto; min-height: 0 }
}
