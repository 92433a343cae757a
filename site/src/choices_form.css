.choice { display: grid; gap: .5rem; padding-top: 1rem; border-top: 1px solid var(--border) }
.choice small { margin-inline-start: .6rem }
.audiences { display: grid; grid-template-columns: repeat(3, 1fr); gap: .4rem }

/* Every audience up to the chosen one is tinted, since each includes those before it. */
.audiences label { display: flex; align-items: center; gap: .5rem; padding: .6rem .75rem; border: 1px solid var(--border); border-radius: var(--radius); font-weight: normal; cursor: pointer }
.audiences label.is-reached { background: color-mix(in oklab, var(--primary) 8%, transparent) }
.audiences label:has(:checked) { border-color: var(--primary-text); font-weight: 600 }
.audiences input { flex: none; margin: 0 }

.held-back { display: flex; gap: .4rem; margin: 0; font-size: .875rem; color: var(--warning) }
.held-back :global(svg) { flex: none; margin-top: .2em }
footer { align-items: center }
footer small { order: -1; margin-inline-end: auto }

/* Someone who has just narrowed a choice mustn't leave without seeing that it needs saving. */
footer.is-unsaved { position: sticky; bottom: 0; padding-bottom: 1rem; margin-bottom: -1rem; background: var(--card) }
footer strong { color: var(--warning) }

@media (max-width: 48rem) {
  footer.is-unsaved { bottom: 3.4rem }
}

@media (max-width: 34rem) {
  .choice small { display: block; margin: 0 }
  .audiences label { flex-direction: column; gap: .3rem; padding-inline: .2rem; font-size: .85rem; text-align: center }
}
