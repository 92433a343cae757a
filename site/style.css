@import "stet/look";

/* A stained-glass blue, on warm paper. */
@palette { color: #2c4a7c; gray: warm }

:root {
  --font-size: 16px;
  --font-heading: "Iowan Old Style", "Palatino Linotype", Palatino, Georgia, serif;
}

.brand, h2 { font-family: var(--font-heading) }
.brand { min-width: 0 }
.brand span { overflow: hidden; text-overflow: ellipsis; white-space: nowrap }
.alert { max-width: none }
.short-form { max-width: 26rem }
.doorway { padding-top: 12vh }

.sign-in form > button { width: 100% }
.sign-in form > a { justify-self: center }
.sign-in { width: 100%; max-width: 24rem; margin-inline: auto }
.sign-in hgroup, .sign-in > p { text-align: center }
.sign-in hgroup svg { width: 2.5rem; height: 2.5rem; margin-inline: auto; color: var(--primary-text) }
.signed-out { visibility: hidden }
.sign-in-again { width: 26rem; border: 0; background: none; box-shadow: none }
.sign-in-again[open] { display: grid; gap: 1rem }
.sign-in-again > .row { order: -1 }
.sign-in-again::backdrop { background: var(--background) }

.toolbar { display: flex; flex-wrap: wrap; align-items: center; gap: .75rem }
.toolbar input { flex: 1 1 16rem; max-width: none }
.cards { display: grid; grid-template-columns: repeat(auto-fill, minmax(min(20rem, 100%), 1fr)); gap: 1rem }
.cards.roomy { grid-template-columns: repeat(auto-fill, minmax(min(26rem, 100%), 1fr)) }
.pair { display: grid; grid-template-columns: repeat(auto-fit, minmax(10rem, 1fr)); gap: 1rem }
.form-dialog { width: 30rem }
.form-dialog [role=combobox] { width: 100% }
.form-dialog h2 { margin-bottom: 1rem }
form p.muted { font-size: .875rem }
.card hgroup h2 { font-size: 1.25rem }
.card hgroup p { font-size: .9rem }

@media (max-width: 34rem) {
  .stats { grid-template-columns: repeat(4, auto); gap: .75rem; font-size: .85rem }
}

/* The bar has the initials of whoever is printing, who may not have chosen to be in the booklet. */
@media print {
  :root { color-scheme: light; background: white }
  .shell > header, .toasts { display: none }
  main:has(> .slips) { padding: 0 }
}
