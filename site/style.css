@import "stet/look";

/* The blue is a ledger's ink. The build works out the page's other colors from it. */
@palette { color: #23489a; gray: warm }

.sign-in { width: 100%; max-width: 24rem; margin-inline: auto }
.signed-out { visibility: hidden }
.sign-in-again { width: 26rem; border: 0; background: none; box-shadow: none }
.sign-in-again[open] { display: grid; gap: 1rem }
.sign-in-again > .row { order: -1 }
.sign-in-again::backdrop { background: var(--background) }

/* The bar is dark in both themes, like the cloth on a book's spine. */
.shell > header, .shell > header > nav { background: #16295a; color: var(--foreground) }
.shell > header :is(nav a, button.ghost) { color: #c9d3ee }
.shell > header :is(nav a[aria-current], nav a:hover, button.ghost:hover) { background: #ffffff20; color: white }
.shell > header nav svg { color: inherit }
.shell > header .avatar { background: #e0aa6a; color: #16295a }
[role=tab] { min-height: 2.5rem; font-size: 1rem }

/* At the bottom of a phone, a toast would cover the button that records the next sale. */
@media (width < 44rem) {
  .toasts { --toasts-inset: .5rem .5rem auto .5rem; width: auto }
}

/* A bill's reminder has a line for each item. */
.toast { max-height: 40dvh; overflow-y: auto; white-space: pre-line; align-items: start }

/* The screens that a visitor sees. */
.lobby { max-width: 28rem; padding-top: 8vh }
.masthead { display: grid; gap: .25rem; justify-items: center; text-align: center }
.masthead > p:first-child { display: flex }
.masthead .pack { width: 3.5rem; height: 3.5rem; stroke-width: 1 }
.masthead > a { font-size: 1.75rem; font-weight: 700; text-decoration: none }

.refusal { max-width: 28rem; margin: 8vh auto 0 }

/* Two fields side by side. */
.pair { display: grid; grid-template-columns: 1fr 1fr; gap: 1rem }

/* A grid of vans or of products. */
.cards { display: grid; grid-template-columns: repeat(auto-fill, minmax(min(19rem, 100%), 1fr)); gap: 1rem; padding: 0; list-style: none }
.cards > li { display: flex; flex-direction: column; gap: .75rem }
.cards > li > header { display: grid; grid-template-columns: 1fr auto; gap: .5rem; align-items: start; margin: 0 }
.cards h2 { font-size: 1.1rem; overflow-wrap: anywhere }

/* Each level has a color of its own wherever it's drawn. */
.carton { --level: light-dark(#94581c, #e0aa6a) }
.strip { --level: light-dark(#0d7268, #5fd0c2) }
.sachet { --level: light-dark(#a82a72, #f28cc4) }
.pack { flex: none; width: 1.5rem; height: 1.5rem; fill: color-mix(in srgb, var(--level) 22%, transparent); stroke: var(--level); stroke-width: 1.5; stroke-linejoin: round }
.pack .seam { fill: none }
.pack .tear { stroke-dasharray: 2 2 }

.tiles { display: flex; flex-wrap: wrap; gap: .375rem; margin-top: auto }
.tile { flex: 1; display: grid; grid-template-columns: auto 1fr; column-gap: .25rem; align-items: center; padding: .5rem .375rem; border-radius: var(--radius); background: color-mix(in srgb, var(--level) 9%, transparent); line-height: 1.15 }
.tile .pack { grid-row: span 2; width: 2rem; height: 2rem }
.tile b { font-size: 1.3rem; font-variant-numeric: tabular-nums }
.tile.none { --level: var(--muted-foreground); color: var(--muted-foreground) }

@media (width < 23rem) {
  .tile .pack { width: 1.375rem; height: 1.375rem }
  .units .pack { display: none }
}

/* A form that has a row of three fields for each product. */
.sheet { max-width: 52rem; gap: 0 }
.sheet-row { display: grid; grid-template-columns: 1fr minmax(0, 22rem); gap: .375rem 1.5rem; align-items: start; padding-block: .875rem; border-top: 1px solid var(--border) }
.sheet-row h2 { font-size: 1rem; overflow-wrap: anywhere }
.sheet > footer { position: sticky; bottom: 0; margin: 0; padding-block: .75rem; border-top: 1px solid var(--border); background: var(--background) }
.levels { display: grid; grid-template-columns: repeat(3, minmax(0, 1fr)); gap: .5rem }
.levels label > span { display: flex; gap: .25rem; align-items: center }
.levels input { width: 100%; text-align: end }

@media (width < 44rem) {
  .sheet-row { grid-template-columns: 1fr }
  .sheet > footer { position: static }
}

/* A sale is entered with one thumb at a shop's counter, so its controls are large. */
.product > header button { min-width: 4.5rem; min-height: 2.75rem }
.sale { width: 26rem; overflow-anchor: none; scroll-padding-block: 5rem 14rem }
.sale form { gap: .75rem }
.sale footer { padding-top: .5rem }
.sale footer button { flex: 1; min-height: 2.75rem }
.sale footer .primary { flex: 2 }
.stepper { display: grid; grid-template-columns: 4rem 1fr 4rem; gap: .5rem }
.stepper :is(button, input) { width: 100%; height: 3.25rem }
.stepper input { font-size: 1.6rem; font-weight: 650; text-align: center }
.units, .payments { display: flex; flex-wrap: nowrap; width: 100% }
:is(.units, .payments) button { flex: 1; height: 2.75rem; padding-inline: .25rem; gap: .125rem }
.units .mix { flex: none; padding-inline: .625rem }
.mixed { display: grid; grid-template-columns: 5.5rem minmax(0, 1fr); gap: .5rem; align-items: center }
.mixed > span { display: flex; gap: .25rem; align-items: center }
.mixed .stepper { grid-template-columns: 2.75rem 1fr 2.75rem; gap: .25rem }
.mixed .stepper :is(button, input) { height: 2.75rem; padding-inline: .25rem; font-size: 1.25rem }
.item { display: grid; gap: .5rem }
.item > * { margin-block: 0 }
.item + .item { padding-top: .75rem; border-top: 1px solid var(--border) }
.item > header { display: grid; grid-template-columns: 1fr auto; gap: .5rem; align-items: baseline }
.item :is(h2, .amount) { font-size: 1.1rem; overflow-wrap: anywhere }
.shop .link { margin-top: .5rem }

/* These never go under the footer, so moving to one needn't scroll the bill. */
.sale footer button { scroll-margin-bottom: -14rem }

/* There's always room for the round-off, so that the buttons don't move as it comes and goes. */
.sale .bill-end { flex-basis: 100%; display: grid; align-content: end; min-height: 3.25rem }

/* The advice keeps its height, so that the buttons don't move as the numbers change. */
.advice { display: grid; gap: .5rem; align-content: start }
.editing .advice { min-height: 10.25rem }
.item:not(.editing) .advice li { padding-block: .25rem; font-size: .95rem }
.item:not(.editing) .advice .muted { display: none }
.advice ol { display: grid; gap: .25rem; padding: 0; list-style: none }
.advice li { display: flex; gap: .625rem; align-items: center; margin: 0; padding: .5rem .75rem; border-radius: var(--radius); font-size: 1.05rem; font-weight: 600 }
.advice li svg { flex: none; width: 1.5rem; height: 1.5rem }
.advice .alert { overflow-wrap: anywhere }
.advice .part { white-space: nowrap }
.advice .keep { background: light-dark(#e2f4e6, #14301c); color: light-dark(#14602c, #8fdca6) }
.advice .open { background: light-dark(#fdeecb, #3b2c0c); color: light-dark(#714500, #f3cc7a) }
.advice .give { background: color-mix(in srgb, var(--primary) 13%, transparent); color: var(--primary-text) }

.sale-text { display: inline-flex; flex-wrap: wrap; gap: .125rem .5rem; align-items: baseline }

/* A long bill scrolls under its buttons, which reach over the dialog's padding. */
:is(.sale, .receipt) footer { position: sticky; bottom: -1.5rem; margin-bottom: -.75rem; padding-bottom: .75rem; background: var(--popover) }

/* A month's sales run to lakhs or crores. */
.stats.money { grid-template-columns: repeat(auto-fit, minmax(min(16rem, 100%), 1fr)) }

/* A bill's amounts line up on the right, and never break. */
.receipt { width: 26rem; overflow-wrap: anywhere }
.amount { white-space: nowrap; font-weight: 600; font-variant-numeric: tabular-nums }
.bill-end > p { margin: 0 }
.round-off { display: flex; justify-content: space-between; color: var(--muted-foreground); font-variant-numeric: tabular-nums }
.total { display: flex; flex-wrap: wrap; gap: 0 1rem; justify-content: space-between; align-items: center; font-size: 1.2rem }

/* What the count found. */
.remarks { display: grid; gap: .125rem; margin: 0; padding: 0; list-style: none }
.remarks li { display: flex; gap: .375rem; align-items: center; margin: 0; font-weight: 550 }
.remarks svg { flex: none }
td:has(> .remarks) { grid-column: 1 / -1; flex-basis: 100% }
.day-notice { max-width: none }
.findings { border-color: color-mix(in srgb, var(--destructive) 45%, transparent) }
.findings h2 { font-size: 1.1rem }
.findings .list > li { display: grid; grid-template-columns: repeat(auto-fit, min(24rem, 100%)); gap: .25rem 1rem; align-items: start }

/* In a table, each level that isn't empty has a line of its own. */
.stock-text { display: inline-grid; padding-block: .25rem; font-variant-numeric: tabular-nums }
.stock-text > span { display: flex; gap: .25rem; align-items: center }
.stock-text .pack { width: 1.25rem; height: 1.25rem }
.stock-text.expected { font-weight: 650 }
.stock-text.differs { color: var(--destructive) }

/* This comes after the fields, so that they stay still as it grows. */
.verdict { grid-column: -2; min-height: 1.75rem }

/* A question may name many products. They scroll, so its buttons stay in view. */
dialog.confirm p, .closing .detail { max-height: 50dvh; overflow-y: auto; overflow-wrap: anywhere }
.closing { width: 28rem }
.closing .detail { --gap: .75rem }

/* A shadow shows that there's more below. The first layer scrolls, and covers it at the end. */
dialog.confirm p, .closing .detail {
  background:
    linear-gradient(var(--popover) 0 0) bottom / 100% 1rem no-repeat local,
    linear-gradient(transparent, light-dark(#0003, #fff3)) bottom / 100% .875rem no-repeat;
}

/* The chart of vans on the screen of past days. */
.bars { display: grid; grid-template-columns: auto 1fr auto; gap: .5rem .75rem; max-width: 44rem; padding: 0; list-style: none }
.bars li { display: grid; grid-column: 1 / -1; grid-template-columns: subgrid; align-items: center; margin: 0 }
.bars .track { height: .875rem; border-radius: .25rem; background: var(--muted) }
.bars .bar { display: block; height: 100%; border-radius: inherit; background: var(--level) }

/* A van's card. */
.van > footer { margin-top: auto }
.figures { display: flex; gap: .25rem 1.25rem; flex-wrap: wrap; margin: 0 }
.figures dt { color: var(--muted-foreground); font-size: .85rem; font-weight: 400 }
.figures dd { margin: 0; font-size: 1.1rem; font-weight: 650 }
