@import "stet/look";

/* The build works out the page's colors from this one. `stet doc PAGE-PARTS.look` has the other settings, and the classes. */
@palette { color: #2f5fa8; gray: cool }

.sign-in { width: 100%; max-width: 24rem; margin-inline: auto }
.signed-out { visibility: hidden }
.sign-in-again { width: 26rem; border: 0; background: none; box-shadow: none }
.sign-in-again[open] { display: grid; gap: 1rem }
.sign-in-again > .row { order: -1 }
.sign-in-again::backdrop { background: var(--background) }
fieldset[name=code] { display: contents }

.short-form { max-width: 32rem }
.whoami { --gap: 0.25rem; flex-wrap: nowrap }
.whoami > a { text-decoration: none }
.whoami > span { flex: 1; min-width: 0; margin-inline-start: 0.25rem; overflow: hidden; text-overflow: ellipsis; white-space: nowrap }
