@import "stet/look";

/* A hymnal's red, on warm paper. */
@palette { color: #7d2a3a; gray: warm }

:root {
  --font-size: 16px;
  --font-heading: "Iowan Old Style", "Palatino Linotype", Palatino, Georgia, serif;
}

.brand { font-family: var(--font-heading) }
.short-form { max-width: 26rem }
.doorway { padding-top: 12vh }

.sign-in { width: 100%; max-width: 24rem; margin-inline: auto }
.sign-in hgroup, .sign-in > p { text-align: center }
.sign-in hgroup svg { width: 2.5rem; height: 2.5rem; margin-inline: auto; color: var(--primary-text) }
.signed-out { visibility: hidden }
.sign-in-again { width: 26rem; border: 0; background: none; box-shadow: none }
.sign-in-again[open] { display: grid; gap: 1rem }
.sign-in-again > .row { order: -1 }
.sign-in-again::backdrop { background: var(--background) }

.toolbar { display: flex; flex-wrap: wrap; align-items: center; gap: .75rem }
.toolbar .search { flex: 1 1 16rem; max-width: none }
.cards { display: grid; grid-template-columns: repeat(auto-fill, minmax(min(20rem, 100%), 1fr)); gap: 1rem }
.cards.roomy { grid-template-columns: repeat(auto-fill, minmax(min(26rem, 100%), 1fr)) }
.pair { display: grid; grid-template-columns: repeat(auto-fit, minmax(10rem, 1fr)); gap: 1rem }
.form-dialog { width: 30rem }
.form-dialog h2 { margin-bottom: 1rem }
form p.muted { font-size: .875rem }
.card hgroup h2 { font-size: 1.25rem }
.card hgroup p { font-size: .9rem }
