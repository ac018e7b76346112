@import "stet/look";

@palette { color: #8a3f6b; gray: warm }

:root {
  --radius: .75rem;
  --font-size: 15px;
  --spacing: 4.5px;
  --font-heading: "Iowan Old Style", "Palatino Linotype", Charter, Georgia, serif;
  --sun: #f5b342;
  --sea: #4aa8a8;
}

/* Everywhere in the app, yellow is for days with children, and green-blue is for days without. */
.with_children, .playdate { --tint: light-dark(#fde3ac, #5a4012); --ink: light-dark(#6b4000, #ffdf9e) }
.child_free, .company { --tint: light-dark(#d8eeec, #173d3e); --ink: light-dark(#14575a, #a9e3e0) }

h1 { font-size: 2rem }
h2 { font: 700 1.45rem/1.25 var(--font-heading) }
main.flow section { border-top: 1px solid var(--border) }

.brand {
  display: flex; align-items: center; gap: .55rem;
  font: 700 1.2rem var(--font-heading); color: var(--foreground); text-decoration: none;
}
.logo { display: flex; font-size: 1.2rem }
.logo::before, .logo::after { content: ""; width: 1.1em; height: 1.1em; border-radius: 50%; background: var(--sun) }
.logo::after { margin-inline-start: -.45em; background: var(--sea); opacity: .8 }
.shell nav a { position: relative }
.unanswered {
  min-width: 1.2rem; padding-inline: .3rem; border-radius: 1rem; background: var(--primary); color: var(--primary-foreground);
  font-size: .75rem; font-weight: 700; line-height: 1.2rem; text-align: center;
}
@media (width < 48rem) {
  .unanswered { position: absolute; top: .15rem; inset-inline-start: calc(50% + .4rem) }
}
@media (width < 64rem) {
  .account-menu .wide-only { display: none }
}
@media (48rem <= width < 64rem) {
  .shell .brand { gap: 0; font-size: 0 }
}
.account-menu .wide-only { max-width: 10rem; overflow: hidden; text-overflow: ellipsis; white-space: nowrap }

main.narrow form.card { max-width: none }
.zone-form { max-width: 26rem }
.zone-form input { width: 100% }
.pair { display: grid; grid-template-columns: repeat(auto-fit, minmax(9.5rem, 1fr)); gap: 1rem }
.presets { display: flex; flex-wrap: wrap; gap: .4rem }
.presets button { border-radius: 2rem }
.presets [aria-pressed=true] { background: var(--primary); color: var(--primary-foreground) }

/* A list of cards, each with a picture, some text and then its buttons. */
.cards { display: grid; grid-template-columns: minmax(0, 1fr); gap: .75rem; padding: 0; list-style: none }
.cards > li { margin: 0 }
.entry { display: flex; flex-flow: row wrap; align-items: center; gap: 1rem 1.25rem; padding: 1.1rem 1.25rem }
.entry > .avatar { width: 3rem; height: 3rem; font-size: 1.05rem; align-self: start }
.entry-text { flex: 1 1 13rem; display: grid; gap: .3rem; min-width: 0; overflow-wrap: anywhere }
.entry-text > * { margin: 0 }
.entry h3 { font-size: 1.2rem }
.entry h3 a { color: inherit; text-decoration-color: var(--border) }
.next-day { margin: 0; font-size: .875rem; font-weight: 600 }
.next-day span { display: inline-block; padding: .2rem .7rem; border-radius: 1rem; background: var(--tint); color: var(--ink) }
.entry-buttons { min-width: min(11rem, 25vw); justify-content: end; margin-inline-start: auto }
.entry:has(> .open-page) { position: relative }
.open-page { position: absolute; inset-inline-end: .5rem }
@media (width >= 48rem) {
  .entry:has(> .open-page) { padding-inline-end: 3.25rem }
}
@media (width < 48rem) {
  .open-page { top: .75rem }
  .next-day { flex-basis: 100% }
  .entry:has(> .open-page) .entry-text { flex-basis: calc(100% - 4.25rem); padding-inline-end: 1.75rem }
}
/* Here there's no room for it beside the count, so it goes underneath. */
@media (48rem <= width < 72rem) {
  .next-day { order: 1; flex-basis: 100%; margin-top: -.5rem; text-align: end }
}
.invitation { border-radius: 1.25rem; background: color-mix(in oklab, var(--primary) 14%, var(--card)) }
.invitation button:not(.primary) { background: var(--card) }
.empty > .row { margin-top: 1rem }
.quote { padding-inline-start: .7rem; border-inline-start: 3px solid var(--border); white-space: pre-line }
dialog.confirm p { white-space: pre-line }
.loading-list { height: 7rem }
.facts { display: flex; flex-wrap: wrap; gap: .15rem 1rem; padding: 0; list-style: none; font-size: .875rem; color: var(--muted-foreground) }
.facts li { display: flex; align-items: center; gap: .35rem; margin: 0 }

/* Days with children are round and bold too, so that color isn't the only difference. */
.months { display: grid; grid-template-columns: repeat(auto-fit, minmax(min(var(--month-width, 14rem), 100%), 1fr)); gap: 1.5rem 2rem }
.month h3 { margin: 0 0 .5rem; font-size: 1.05rem }
.days { display: grid; grid-template-columns: repeat(7, minmax(0, 1fr)); gap: .25rem }
.weekday { text-align: center; font-size: .72rem; color: var(--muted-foreground) }
.day {
  display: grid; place-content: center; aspect-ratio: 1; width: 100%; height: auto; min-height: 0; padding: 0;
  border-radius: 22%; background: var(--tint, none); color: var(--ink, var(--muted-foreground));
  font-size: .85rem; font-variant-numeric: tabular-nums; opacity: 1;
}
.day:is(.with_children, .playdate) { border-radius: 50%; font-weight: 700 }
.day.exception { border: 2px dashed currentColor }
/* A day on which I can't meet is crossed out, and keeps its shape and color. */
.day.cant-meet { position: relative }
.day.cant-meet::after {
  content: ""; position: absolute; inset: 50% 0 auto; border-top: 1.5px solid currentColor; rotate: -45deg; opacity: .6;
}
.exceptions .day { flex: none; width: 1.75rem }
.day.planned { border: 3px solid var(--primary-text) }
.day.outside { opacity: .35 }
.day:disabled { cursor: default }
button.day:enabled:hover { box-shadow: 0 0 0 2px currentColor }
.legend { display: flex; flex-wrap: wrap; gap: .35rem 1.25rem; margin: 0; padding: 0; list-style: none; font-size: .875rem }
.legend li { display: flex; align-items: center; gap: .4rem; margin: 0 }
.legend .day { width: 1.1rem }

.sign-in { width: 100%; max-width: 24rem; margin-inline: auto }
.sign-in button { width: 100% }
.signed-out { visibility: hidden }
.sign-in-again { width: 26rem; border: 0; background: none; box-shadow: none }
.sign-in-again[open] { display: grid; gap: 1rem }
.sign-in-again > .row { order: -1 }
.sign-in-again::backdrop { background: var(--background) }
fieldset[name=code] { display: contents }
