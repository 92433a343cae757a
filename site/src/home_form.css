.notice { display: flex; flex-wrap: wrap; align-items: center; gap: .5rem }
.notice p { flex: 1 1 20rem; max-width: none; margin: 0 }
.notice small { display: block; margin-top: .25rem }
.keepers p, .keepers ul { margin: 0 }
.email { overflow-wrap: anywhere }
