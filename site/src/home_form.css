.notice { display: flex; flex-wrap: wrap; align-items: center; gap: .5rem }
.notice p { flex: 1 1 20rem; margin: 0 }
