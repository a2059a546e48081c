@import "stet/look";

/* The build works out the page's colors from this one. `stet doc PAGE-PARTS.look` has the other settings, and the classes. */
@palette { color: #2f5fa8; gray: cool }

.sign-in { width: 100%; max-width: 24rem; margin-inline: auto }
.signed-out { visibility: hidden }
.sign-in-again { width: 26rem; border: 0; background: none; box-shadow: none }
.sign-in-again[open] { display: grid; gap: 1rem }
.sign-in-again > .row { order: -1 }
.sign-in-again::backdrop { background: var(--background) }
fieldset[name=code] { display: contents }

.short-form { max-width: 32rem }
.whoami { --gap: 0.25rem; flex-wrap: nowrap }
.whoami > a { text-decoration: none }
.whoami > span { flex: 1; min-width: 0; margin-inline-start: 0.25rem; overflow: hidden; text-overflow: ellipsis; white-space: nowrap }

/* Red always means bad data, and green means data that has been rebuilt. */
:root {
  --bad: light-dark(#c9372c, #f08a80);
  --on-bad: light-dark(#fff, #2b0b08);
  --bad-tint: color-mix(in srgb, var(--bad) 9%, var(--card));
  --good: light-dark(#1f7a52, #6fcf9f);
  --good-tint: color-mix(in srgb, var(--good) 10%, var(--card));
}

main { overflow-wrap: break-word }
.with-icon { display: flex; align-items: center; gap: 0.5rem; overflow-wrap: anywhere }
.with-icon > svg { flex: none; color: var(--muted-foreground) }
.titled { display: grid; justify-items: start }
.titled small { color: var(--muted-foreground); font-weight: 400 }
.titled a, .list a:not(.button), h2 a { color: inherit; font-weight: 550; text-decoration: none }
.titled a:hover, .list a:not(.button):hover, h2 a:hover { text-decoration: underline }

.follow[aria-pressed=true] { background: none }
.follow[aria-pressed=true] svg { fill: #f2b01e; color: #c98a00 }
.cause-days { align-self: center; color: var(--bad); font-weight: 500; text-align: end }
.verdict { max-width: none; display: flex; flex-wrap: wrap; align-items: center; justify-content: space-between; gap: 0.75rem }
.field-pair { display: grid; grid-template-columns: repeat(auto-fit, minmax(9rem, 1fr)); align-items: start; gap: 1rem }
.typed { white-space: pre-line }
.forecast { --gap: 0.5rem }
dialog [role=combobox] { width: 100% }
.list small { white-space: normal }
.take-back, .taken-back { width: fit-content; max-width: 100%; margin-block-start: 0.375rem }
.taken-back { height: auto; white-space: normal; overflow-wrap: anywhere }

/* A row's dates, badge or button go below its name before they squeeze it, and on a phone they always do. */
.list:is(.others, :has(.cause-days)) > li { flex-wrap: wrap; row-gap: 0.375rem }
.list:is(.others, :has(.cause-days)) > li > div { flex-basis: 14rem }
@media (width < 40rem) {
  .list:is(.others, :has(.cause-days)) > li > div { flex-basis: 100% }
  .cause-days { text-align: start }
}

/* Stet scrolls to a form's message as it appears, but only to the window's edge, where a phone has the menu. */
main .form-error { scroll-margin-bottom: calc(var(--look-bars, 0px) + 1rem) }

@media print {
  /* A tip or a message would cover whatever it had floated over. */
  [popover] { display: none !important }
  section:has(> .diagram:not(.tall)) { break-inside: avoid }
}
