.listing { display: grid; grid-template-columns: minmax(0, 1fr) 21rem; align-items: start; gap: 2rem }
.forms { --gap: 1.25rem }
aside { --gap: 1.5rem; position: sticky; top: 5rem }
aside > p { font-size: .875rem }
.preview { --gap: .6rem }
.preview h2 { display: flex; align-items: center; gap: .5rem; font-size: 1.05rem }
.nothing { padding: 1.5rem 1rem; border: 1px dashed var(--input); border-radius: var(--radius); color: var(--muted-foreground); text-align: center }

@media (max-width: 60rem) {
  .listing { grid-template-columns: minmax(0, 1fr) }
  aside { position: static }
}
