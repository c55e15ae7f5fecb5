@import "stet/look";

/* The page is the color of dry earth, which leaves green to mean that a place is covered. */
@palette { color: #b4530a; gray: warm }

:root { --radius: 12px; --font-heading: "Iowan Old Style", Charter, Georgia, serif }

.sign-in { width: 100%; max-width: 24rem; margin-inline: auto }
.signed-out { visibility: hidden }
.sign-in-again { width: 26rem; border: 0; background: none; box-shadow: none }
.sign-in-again[open] { display: grid; gap: 1rem }
.sign-in-again > .row { order: -1 }
.sign-in-again::backdrop { background: var(--background) }
fieldset[name=code] { display: contents }
.short-form { max-width: 30rem }
.account-link { --gap: .5rem; color: inherit; text-decoration: none }
.apart { margin-inline-end: auto }
.large-icon { width: 2.5rem; height: 2.5rem; color: var(--primary-text) }
.newcomer { flex-wrap: wrap }
.newcomer form { align-items: end }
