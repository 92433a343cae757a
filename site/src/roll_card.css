article { --gap: .25rem }
h2 { margin: 0; font-size: 1.2rem; overflow-wrap: anywhere }
li { flex-wrap: nowrap }
.who { min-width: 0; overflow-wrap: anywhere }
.badge { margin-inline-start: .5rem }
.status { flex: none; font-size: .85rem }
.absent { margin: 0; font-size: .85rem }
.absent button { font-size: inherit }
