@import "stet/look";

@palette { color: #1f4e8c; gray: cool }

.me { display: flex; align-items: center; gap: .5rem; color: inherit; text-decoration: none }
.cards { display: grid; gap: 1rem; grid-template-columns: repeat(auto-fill, minmax(min(100%, 21rem), 1fr)) }
.add-member { margin-top: auto }
.add-member > div { flex: 1 }
.form-dialog { width: 34rem }
.form-dialog > h2 { margin-bottom: 1rem }
#country, .add-member input { width: 100% }
.form-dialog form > p { margin: 0 }
.empty { border: 1px dashed var(--border); border-radius: var(--radius); max-width: none }
.empty > .row { margin-top: .75rem }
main.flow > .stats { margin-bottom: 2rem }
.labeled { display: grid; gap: .375rem }
.cells { min-height: 8rem; max-height: 40vh; font: .8125rem/1.5 ui-monospace, monospace; white-space: pre }
.short-form { max-width: 26rem }

.welcome { display: flex; flex-wrap: wrap; gap: 2rem 5rem; place-content: center; align-items: center; min-height: 100dvh; padding: 1.5rem }
.welcome > .stack { max-width: 26rem; margin: 0 }
main .brand { display: flex; align-items: center; gap: .6rem; color: inherit; font-size: 1.0625rem; font-weight: 650; text-decoration: none }
main .brand svg { width: 2rem; height: 2rem; padding: .375rem; border-radius: .5rem; background: var(--primary); color: var(--primary-foreground) }
.pitch { font-size: 2.25rem; font-weight: 650; line-height: 1.1; letter-spacing: -.02em }
.sign-in { width: 100%; max-width: 24rem; margin-inline: auto }
.signed-out { visibility: hidden }
.sign-in-again { width: 26rem; border: 0; background: none; box-shadow: none }
.sign-in-again[open] { display: grid; gap: 1rem }
.sign-in-again > .row { order: -1 }
.sign-in-again::backdrop { background: var(--background) }
fieldset[name=code] { display: contents }

.pair { display: grid; gap: 1rem; align-items: start; grid-template-columns: repeat(auto-fit, minmax(11rem, 1fr)) }
.two-lines > small { display: block; color: var(--muted-foreground); font-weight: 400 }

/* The bar of local content, and its key. */
:root {
  --proven: light-dark(#17805c, #3fb98b);
  --owed: repeating-linear-gradient(135deg, light-dark(#e9a825, #c98f1c) 0 3px, light-dark(#fbe7b8, #54401a) 3px 7px);
  --outside: light-dark(#d5dae2, #3a414d);
}
.proven { background: var(--proven) }
.owed { background: var(--owed) }
.outside, .share-bar { background: var(--outside) }
.share-bar { position: relative; min-width: 9rem; height: .75rem; border-radius: 3px }
.share-bar.large { height: 2.25rem; margin-top: 1.75rem; border-radius: 6px }
.share-bar .fill { position: absolute; inset: 0 auto 0 0; border-radius: inherit }
.target-mark { position: absolute; inset-block: -4px; width: 2px; margin-left: -1px; background: var(--foreground) }
.large .target-mark { top: -1.6rem }
.target-mark span { position: absolute; right: .5rem; font-size: .8125rem; font-weight: 600; white-space: nowrap }
.target-mark.early span { right: auto; left: .5rem }
.swatch { display: inline-block; width: .75rem; height: .75rem; margin-inline-end: .4rem; border-radius: 3px }
.share-bar, .swatch { print-color-adjust: exact }

/* An assembly's screen. */
.back { display: inline-flex; align-items: center; gap: .25rem; margin-bottom: .5rem; text-decoration: none }
.verdict-line { display: flex; align-items: center; gap: 1rem }
.verdict-line h2 { margin: 0; font-size: 1.375rem }
.verdict-line p { margin: .125rem 0 0; max-width: none }
.verdict > .stats { margin-bottom: 0 }
.seal { flex: none; display: grid; place-items: center; width: 3rem; height: 3rem; padding: 0; border-radius: 50% }
.seal svg { width: 1.5rem; height: 1.5rem }
.legend { display: flex; flex-wrap: wrap; gap: .25rem 1.5rem; margin: 0; padding: 0; list-style: none; color: var(--muted-foreground) }
.legend li { margin: 0 }
.legend b { color: var(--foreground) }
.legend li:last-child { margin-inline-start: auto }
.locked { display: flex; align-items: center; gap: .5rem; max-width: none }
.locked svg { flex: none }
.trial { padding: .5rem .75rem; border-radius: var(--radius); background: var(--muted) }
:is(.steps, .supplier-steps) { display: grid; gap: .5rem; padding: 0; list-style: none; counter-reset: step }
:is(.steps, .supplier-steps) > li {
  display: grid; grid-template-columns: 1.75rem 3fr 3fr 1.5fr 15rem; align-items: center; gap: .5rem 1rem;
  margin: 0; padding: .75rem 1rem; border: 1px solid var(--border); border-radius: var(--radius); background: var(--card);
}
:is(.steps, .supplier-steps) > li::before {
  counter-increment: step; content: counter(step); display: grid; place-items: center; height: 1.75rem;
  border-radius: 50%; background: var(--primary); color: var(--primary-foreground); font-weight: 600;
}
:is(.steps, .supplier-steps) .row { justify-content: end }
.fold { scroll-margin-top: 40vh }
.owed-parts { display: flex; flex-wrap: wrap; gap: 0 1rem; margin: 0; padding: 0; list-style: none }
.owed-parts > li { margin: 0 }

@media (max-width: 50rem) {
  :is(.steps, .supplier-steps) > li { grid-template-columns: 1.75rem 1fr }
  :is(.steps, .supplier-steps) > li > * { grid-column: 2 }
  :is(.steps, .supplier-steps) .row { justify-content: start }
}

/* The worklist. */
.debtor { --gap: .25rem }
.debtor li { flex-wrap: wrap }
.debtor li > .two-lines { flex: 0 1 14rem }
.debtor li > .waiting { flex: 1 1 18rem; display: grid; gap: .25rem }
.request { padding: 1rem; border-radius: var(--radius); background: var(--muted); white-space: pre-wrap }

/* The form for a letter. A refusal has a sentence on each line. */
.letter-form .form-error { white-space: pre-line }
.preview { display: grid; gap: .5rem }
.preview > p { margin: 0 }
.unlisted { max-height: 8rem; overflow-y: auto }
