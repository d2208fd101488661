@import "stet/look";

@palette { color: #1f4e8c; gray: cool }

.me { display: flex; align-items: center; gap: .5rem; color: inherit; text-decoration: none }
.cards { display: grid; gap: 1rem; grid-template-columns: repeat(auto-fill, minmax(min(100%, 21rem), 1fr)) }
.add-member { margin-top: auto }
.add-member > div { flex: 1 }
.form-dialog { width: 34rem }
.form-dialog > h2 { margin-bottom: 1rem }
.labeled { display: grid; gap: .375rem }
.short-form { max-width: 26rem }

.welcome { display: flex; flex-wrap: wrap; gap: 2rem 5rem; place-content: center; align-items: center; min-height: 100dvh; padding: 1.5rem }
.welcome > .stack { max-width: 26rem; margin: 0 }
.pitch { font-size: 2.25rem; font-weight: 650; line-height: 1.1; letter-spacing: -.02em }
.sign-in { width: 100%; max-width: 24rem; margin-inline: auto }
.signed-out { visibility: hidden }
.sign-in-again { width: 26rem; border: 0; background: none; box-shadow: none }
.sign-in-again[open] { display: grid; gap: 1rem }
.sign-in-again > .row { order: -1 }
.sign-in-again::backdrop { background: var(--background) }
fieldset[name=code] { display: contents }
