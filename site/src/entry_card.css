.entry { display: flex; flex-direction: column; gap: .4rem; overflow-wrap: anywhere }
h3 { margin: 0; font-size: 1.25rem; font-family: var(--font-heading) }
p { margin: 0 }
.adults { display: grid; gap: .25rem; margin: 0; padding: 0; list-style: none }
.adults li, .own-phone, .children { display: flex; flex-wrap: wrap; align-items: center; gap: 0 .4rem }
.own-phone { margin-inline-start: auto; font-size: .9rem }
.children { color: var(--muted-foreground); font-style: italic }
.home { display: grid; gap: .3rem; margin-top: .3rem; padding-top: .7rem; border-top: 1px solid var(--border) }
.home p { display: flex; align-items: start; gap: .5rem }
.home p > :global(svg) { flex: none; margin-top: .25em; color: var(--muted-foreground) }
.address { white-space: pre-line }
.phone { white-space: nowrap; font-variant-numeric: tabular-nums; text-decoration: none }
.phone:hover { text-decoration: underline }
.confidential { display: inline-flex; align-items: center; height: 1.5em; color: var(--warning) }
.confidential :global(svg) { width: .85rem; height: .85rem }
