nav { display: none }

button { flex: auto; height: auto; border-radius: 0; background: none; color: var(--moonlight); font: 700 1rem var(--font-heading) }

button:hover { background: #fff1 }

button:focus-visible { outline-color: #f5c531; outline-offset: -3px }

/* That's a phone, whether it's upright or on its side. */
@media screen and (max-width: 759px), screen and (max-width: 1099px) and (max-height: 500px) {
  nav { position: fixed; inset: auto 0 0; z-index: 10; display: flex; height: 3rem; border-top: 1px solid #fff3; background: var(--dusk) }

  /* Nothing is left under the bar, or scrolled to there. */
  :global(html) { padding-bottom: 3rem; scroll-padding-block: 0.5rem 3.5rem }

  :global(.toasts) { --toasts-inset: auto 0.6rem 3.6rem auto }
}
