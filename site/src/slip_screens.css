.key { display: block; font-family: ui-monospace, monospace; font-size: 1.5rem; overflow-wrap: anywhere }
.key.number { font-size: 3rem; letter-spacing: .1em; text-align: center }
