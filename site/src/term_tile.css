.term { display: grid; grid-template-columns: 100%; align-content: start; gap: 0; padding: 0.5rem; text-align: left; border: 2px solid var(--border); border-radius: 12px; scroll-margin-bottom: 3.5rem }
.term:hover, .term[aria-current=true] { border-color: var(--primary) }
.term b { margin-top: 0.375rem; font: 700 1.0625rem var(--font-heading); white-space: pre-wrap; overflow-wrap: anywhere }
.term small { margin-bottom: 0.25rem; color: var(--muted-foreground) }

.thumbnail { width: 100%; height: auto; aspect-ratio: 2; background: var(--slate); border-radius: 7px }
.thumbnail :is(path, circle) { fill: none; stroke: #b9c9c0; stroke-width: 8 }
.thumbnail .date { fill: var(--paper); stroke: var(--paper) }

.record { display: flex; align-items: center; justify-content: space-between }
.stars { display: flex; color: var(--muted-foreground) }
.stars .earned { color: #b9860b; fill: var(--gold) }

/* The look would fill the current term with the theme's highlight, on which a star may not show. */
@media (forced-colors: active) {
  .term[aria-current=true] { forced-color-adjust: auto; padding: calc(0.5rem - 4px); color: ButtonText; background: ButtonFace; border: 6px solid Highlight }
}
