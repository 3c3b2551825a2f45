@import "stet/look";

/* The build works out the page's colors from this one. `stet doc PAGE-PARTS.look` has the other settings, and the classes. */
@palette { color: #23489a }

.sign-in { width: 100%; max-width: 24rem; margin-inline: auto }
.signed-out { visibility: hidden }
.sign-in-again { width: 26rem; border: 0; background: none; box-shadow: none }
.sign-in-again[open] { display: grid; gap: 1rem }
.sign-in-again > .row { order: -1 }
.sign-in-again::backdrop { background: var(--background) }
fieldset[name=code] { display: contents }

/* The screens that a visitor sees. */
.lobby { padding-top: 10vh }
.lobby > .brand { display: flex; gap: .5rem; align-items: center; justify-content: center; font-size: 1.4rem; font-weight: 650; text-decoration: none }
.lobby > .brand svg { width: 1.75rem; height: 1.75rem }

/* Two fields side by side. */
.pair { display: grid; grid-template-columns: 1fr 1fr; gap: 1rem }

/* A grid of vans or of products. */
.cards { display: grid; grid-template-columns: repeat(auto-fill, minmax(min(19rem, 100%), 1fr)); gap: 1rem; padding: 0; list-style: none }
.cards > li { display: flex; flex-direction: column; gap: .75rem }
.cards > li > header { display: flex; gap: .5rem; align-items: start; justify-content: space-between }
.cards h2 { font-size: 1.1rem; overflow-wrap: anywhere }
