@import "stet/look";

/* The page is the color of dry earth, which leaves green to mean that a place is covered. */
@palette { color: #b4530a; gray: warm }

:root { --radius: 10px; --font-size: 15px; --font-heading: "Iowan Old Style", Charter, Georgia, serif }

.sign-in { width: 100%; max-width: 24rem; margin-inline: auto }
.signed-out { visibility: hidden }
.sign-in-again { width: 26rem; border: 0; background: none; box-shadow: none }
.sign-in-again[open] { display: grid; gap: 1rem }
.sign-in-again > .row { order: -1 }
.sign-in-again::backdrop { background: var(--background) }
fieldset[name=code], fieldset.candidate { display: contents }
.short-form { max-width: 30rem }
.account-link { --gap: .5rem; color: inherit; text-decoration: none }
.alert { max-width: none }
input[role=combobox] { width: 100% }
.apart { margin-inline-end: auto }
.large-icon { width: 2.5rem; height: 2.5rem; color: var(--primary-text) }
.newcomer { flex-wrap: wrap }
.newcomer form { flex: 0 1 32rem }
.newcomer form > div { flex: 1 1 14rem }
.newcomer form > button { align-self: end }

/* Maps. They stay sunny in dark mode, so their colors don't come from the palette. */
.patterns { position: absolute; width: 0; height: 0 }
.map { display: block; width: 100%; border-radius: var(--radius); user-select: none }
.bush { fill: #f3ecc6 }
.land { stroke: #fffaea; stroke-width: 3; stroke-linejoin: round }
.crop-maize { fill: url(#maize) }
.crop-sunflowers { fill: url(#sunflowers) }
.crop-beans { fill: url(#beans) }
.crop-millet { fill: url(#millet) }
.crop-orchard { fill: url(#orchard) }
.crop-homestead { fill: url(#homestead) }
.map text { text-anchor: middle; dominant-baseline: central }
.land-name { font: 600 12px var(--font-heading); fill: #4a2c0c; stroke: #fffaea; stroke-width: 3; stroke-linejoin: round; paint-order: stroke }
@media (width < 40rem) { .land-name { font-size: 18px } }
.map .mine { fill: none; stroke: #1d5fc4; stroke-width: 4; stroke-linejoin: round }
.wash { stroke: #fffaea; stroke-width: 3; stroke-linejoin: round }
.wash.settled { fill: #4cb56a; fill-opacity: .62 }
.wash.disputed { fill: #d63b2a; fill-opacity: .55 }
.sign { stroke: #fffdf5; stroke-width: 1.5; stroke-linecap: round; stroke-linejoin: round }
.sign path { fill: none; stroke-width: 3 }
.sign.settled { fill: #17793a }
.sign.disputed { fill: #a3120a }
.sign.open { fill: #fffdf5; stroke: #7a6340; stroke-width: 2 }
@media (width < 40rem) { .map .sign { scale: 1.35 } }
.signs { column-gap: 1.25rem; font-size: .875rem }
.signs span { display: inline-flex; gap: .3rem; align-items: center }
.signs svg { width: 1.5rem; height: 1.5rem }
.sun { pointer-events: none }

.village { display: grid; max-width: none; gap: 1.5rem; align-items: start }
.village > * { min-width: 0 }
.village-map { aspect-ratio: 7 / 5; height: auto; border-radius: var(--radius) }
/* On a phone, the zoom buttons need room under the map. */
@media (width < 40rem) { .village-map { aspect-ratio: 1; background: #f3ecc6 } }
.village-map .map { overflow: visible }
.plot-table { max-height: 32rem }
.sides-agreed { display: block; color: var(--muted-foreground) }
@media (width >= 60rem) { .village { grid-template-columns: 2fr 1fr } .village.standings { grid-template-columns: 2fr minmax(23rem, 1fr) } }

.square { fill: transparent; stroke: #7a5a1e22; cursor: crosshair }
.square:hover { fill: #1d5fc433 }
.chosen { stroke: #1d5fc4; stroke-width: 4; stroke-linejoin: round }
.chosen.clashing { stroke: #c42b1d; fill-opacity: .6 }
.pairs { display: grid; grid-template-columns: 1fr 1fr; gap: .75rem }

.haze { fill: #fbf3d5; opacity: .62 }
.boundary { fill: none; stroke: #8a7350; stroke-linejoin: round }
.casing, .edge { fill: none; stroke-linecap: round; stroke-linejoin: round }
.casing { stroke: #fffdf5 }
.edge { stroke: #c9381f; transition: stroke .6s, stroke-width .6s }
.edge.signed_up, .edge.agreed { stroke: #1e9a48 }
.edge.disputed { stroke: #a3120a; stroke-linecap: butt }
.edge.not_walked, .edge.open { stroke: #5b5142 }
.stake { fill: #fffdf5; stroke: #5b4021 }
.pointer { fill: #3a2408; stroke: #3a2408; stroke-linecap: round }
.tag { font: 600 10px var(--font-sans); color: #a82a14 }
.tag rect { fill: #fffdf5; stroke: #c9381f; stroke-width: 1.2; transition: fill .6s, stroke .6s }
.tag path { fill: none; stroke: currentColor; stroke-width: 1.4; stroke-linecap: round; stroke-linejoin: round }
.tag text { fill: currentColor }
.plain-tag { color: #3a2408 }
.plain-tag rect { stroke: #8a7350 }
.tag.ticked { color: #fff }
.tag.ticked rect { fill: #17793a; stroke: #fffdf5 }

/* Walks */
.cards { display: grid; grid-template-columns: repeat(auto-fill, minmax(min(19rem, 100%), 1fr)); gap: 1.25rem; padding: 0; list-style: none }
.walk-card { display: flex; flex-direction: column; margin: 0; padding: 0; overflow: hidden }
.walk-card .map { border-radius: 0 }
.walk-card > .stack { --gap: .4rem; flex: 1; padding: 1rem }
.walk-card h3 { font: 700 1.25rem var(--font-heading); overflow-wrap: anywhere }
.walk-card h3 a { color: inherit; text-decoration: none }
.walk-card h3 a:hover { text-decoration: underline }
.walk-card.needs-me { border-color: var(--primary); box-shadow: 0 0 0 1px var(--primary) }
.walk-card .my-place { padding: .8rem 1rem 1rem; border-top: 1px solid var(--border); background: color-mix(in srgb, #ffc933 9%, transparent) }
.meeting-place { display: flex; gap: .4rem; align-items: center; overflow-wrap: anywhere }
.meeting-place svg { flex: none }
.my-place { --gap: .5rem }
.going { display: flex; gap: .4rem; align-items: center; font-weight: 600 }

.facts { column-gap: 1.25rem }
.facts span, .legend span { display: inline-flex; gap: .4rem; align-items: center }
.walk { display: grid; gap: 1.5rem 2rem; align-items: start }
.walk > * { min-width: 0 }
@media (width >= 52rem) { .walk { grid-template-columns: 6fr 5fr } }
.legend { column-gap: 1.25rem; font-size: .875rem }
.legend span::before { content: ""; flex: none; width: 1.5rem; border-top: 2px solid #8a7350 }
.legend .signed_up::before, .legend .agreed::before { border-top: 5px solid #1e9a48 }
.legend .awaited::before { border-top: 4px dotted #c9381f }
.legend .disputed::before { height: .7rem; border: 0; background: repeating-linear-gradient(90deg, #c9381f 0 4px, transparent 4px 7px) }
.legend .not_walked::before, .legend .open::before { border-top: 3px dotted #8a7f6d }
.mark { display: grid; flex: none; place-items: center; width: 1.9rem; height: 1.9rem; border: 1.5px dashed; border-radius: 50%; color: light-dark(#b5301a, #ff9583) }
.covered > .mark { border: 0; background: #17793a; color: #fff }
.roster li { column-gap: .75rem }
.roster li > div { flex: 1 }
.roster small { white-space: normal }
.roster .whereabouts { color: var(--primary-text) }

/* Outcomes */
.sides li { flex-wrap: nowrap; align-items: start; overflow-wrap: anywhere }
.sides li > div { flex: 1 }
.sides small { white-space: normal }
.sides .badge { flex: none }
.side-note { margin-top: .35rem; padding-inline-start: .6rem; border-inline-start: 3px solid var(--border); white-space: pre-line }
.attendance { display: grid; grid-template-columns: auto 1fr; gap: .35rem 1rem; align-items: baseline; overflow-wrap: anywhere }
.attendance dd { margin: 0 }
.saved-by { font-size: .875rem; overflow-wrap: anywhere }
.outcome-form { padding-top: 1rem; border-top: 1px solid var(--border) }
.outcome-form .row { column-gap: 1rem }
.outcome-form fieldset { min-width: 0; overflow-wrap: anywhere }

.round-figures { grid-template-columns: repeat(3, 1fr); align-items: start }
.door { --gap: .6rem; margin: 0; align-content: start; break-inside: avoid }
.door li, .unwitnessed li { flex-wrap: nowrap }
.door small, .unwitnessed small { white-space: normal; overflow-wrap: anywhere }
.contact { --gap: .25rem }
.to-tell.is-urgent { border-color: var(--primary) }
.to-tell li { flex-wrap: wrap; gap: .5rem 1.25rem; align-items: start; overflow-wrap: anywhere }
.to-tell li > .stack { --gap: .25rem }
.to-tell .who { flex: 1 1 14rem }
.to-tell .what { flex: 2 1 20rem }
.messages { padding-block: .25rem; border-color: var(--primary) }
.messages li { flex-wrap: nowrap }
.messages p { flex: 1; max-width: none; overflow-wrap: anywhere }

/* The visitor's screen */
.welcome { display: grid; gap: 2rem 4rem; place-content: center; align-items: center; min-height: 100dvh; padding: 1.25rem }
@media (width >= 52rem) { .welcome { grid-template-columns: minmax(0, 34rem) 24rem } }
.tagline { font: 700 1.75rem/1.2 var(--font-heading) }
@media (prefers-reduced-motion: no-preference) { .joining { animation: join .7s backwards } }
@keyframes join { from { stroke: #fffdf5; stroke-width: 3 } }
