.slips { display: grid; gap: 1.5rem; justify-items: center; background: none }
.slip { width: 100%; max-width: 46rem; color: #1f1a17; font-size: 16pt; line-height: 1.2; overflow-wrap: anywhere }
.slip > * { margin: 0 0 .45em; max-width: none }
.parish { font-family: var(--font-heading) }
h2 { font-size: 1.6em; line-height: 1.15 }
dl { display: grid; grid-template-columns: max-content 1fr; align-items: baseline; gap: .2em 1em; padding: .4em 0; border-block: 2px solid }
dt, dd { margin: 0; color: inherit; font-size: inherit }
dd { font-weight: 700 }
.code { font-family: ui-monospace, monospace; font-size: 1.15em }
ol { padding-inline-start: 1.4em }
li:not(:last-child) { margin-bottom: .2em }
.contacts { gap: .2em; padding: .4em 0; border-block: 2px solid }
.contacts h3 { font-size: 1em }
.contacts ul { padding: 0; list-style: none }
.contacts li { display: flex; flex-wrap: wrap; align-items: baseline; column-gap: .6em }
.slip .long { font-size: 13pt }
.slip h2.long { font-size: 16pt }
.slip .longest { font-size: 11pt; word-break: break-all }

@media screen {
  .slip { padding: clamp(1.25rem, 5vw, 3.5rem); border: 1px solid #e4dad0; background: #fffdf8; box-shadow: 0 2px 12px #0000001a }
}

@media screen and (max-width: 34rem) {
  dl { grid-template-columns: 1fr; gap: .1em }
}

/* With no margin, a browser doesn't print this screen's address, which may have a search in it. */
@page slip { margin: 0 }

@media print {
  .screen-only { display: none }
  .slips { display: block; margin: 0 }
  .slip { page: slip; max-width: none; padding: 1.2cm 1.5cm .8cm }
  .slip + .slip { break-before: page }
}
