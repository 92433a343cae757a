.pages { display: grid; gap: 1.5rem; justify-items: center; background: none }
.sheet { width: 100%; max-width: 46rem; color: #1f1a17; font-family: var(--font-heading); overflow-wrap: anywhere }
p, h2, h3, h4 { margin: 0; font-family: inherit }

.cover { display: grid; justify-items: center; align-content: center; gap: 1rem; text-align: center }
.cover > :global(svg) { width: 3.5rem; height: 3.5rem; stroke-width: 1.25; color: #7d2a3a }
.cover h2 { font-size: 2.2rem; line-height: 1.15 }
.edition, .clergy h3 { font-size: .85rem; letter-spacing: .12em; text-transform: uppercase; color: #7d2a3a }
.foreword { max-width: 30rem; white-space: pre-line }
.clergy { display: grid; gap: .25rem; width: min(20rem, 100%) }
.small-print { margin-top: 1rem; font-size: .85rem; font-style: italic }

.listings { columns: 16rem 2; column-gap: 2.5rem; font-size: .95rem; line-height: 1.4 }
.nobody { column-span: all; text-align: center; font-style: italic }
.letter { margin-bottom: .6rem; border-bottom: 1px solid #d9cfc7; font-size: 1.3rem; color: #7d2a3a; break-after: avoid }
.line { margin-bottom: 1rem; break-inside: avoid }
.line h4 { font-size: 1rem; font-weight: 700 }
.address { white-space: pre-line }

/* A dotted leader runs from the name to the number. */
.with-phone { display: flex; align-items: baseline; gap: .3rem }
.with-phone span:last-child { order: 2; white-space: nowrap }
.with-phone::after { content: ""; order: 1; flex: 1; border-bottom: 1px dotted #a3968c }

@media screen {
  .sheet { padding: clamp(1.25rem, 5vw, 3.5rem); border: 1px solid #e4dad0; background: #fffdf8; box-shadow: 0 2px 12px #0000001a }
}

@media print {
  .screen-only { display: none }
  .pages { display: block }
  .sheet { max-width: none }
  .cover { min-height: 85vh; break-after: page }
}
