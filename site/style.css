@import "stet/look";

/* The blue of a gas flame. The build works out the page's other colors from it. */
@palette { color: #1d5fd1 }

:root { --radius: 0.75rem; --font-size: 16px }

/* Signing in */
.sign-in { width: 100%; max-width: 24rem; margin-inline: auto }
.signed-out { visibility: hidden }
.sign-in-again { width: 26rem; border: 0; background: none; box-shadow: none }
.sign-in-again[open] { display: grid; gap: 1rem }
.sign-in-again > .row { order: -1 }
.sign-in-again::backdrop { background: var(--background) }
fieldset[name=code] { display: contents }

/* Pieces that several screens use */
.account-link { display: flex; align-items: center; gap: 0.5rem; color: inherit; text-decoration: none }
.alert { max-width: none }
.short-form { max-width: 34rem }
.field > small { display: block; margin-top: 0.25rem }
.pair { display: grid; grid-template-columns: repeat(auto-fit, minmax(11rem, 1fr)); gap: 1rem }
dialog:has(.pair) { width: 34rem }
.cards { display: grid; grid-template-columns: repeat(auto-fill, minmax(min(20rem, 100%), 1fr)); gap: 1rem }
.facts { display: flex; flex-wrap: wrap; gap: 0.75rem 1.75rem }
.facts dt { color: var(--muted-foreground); font-size: 0.8rem }
.facts dd { margin: 0; font-weight: 600; overflow-wrap: anywhere }
.weekdays { display: flex; flex-flow: row wrap; gap: 0.5rem 1rem }

/* Lists of days */
.day-row { flex-wrap: nowrap; align-items: center; gap: 1rem }
.day-summary { display: grid; flex: 1; gap: 0.35rem; min-width: 0 }
.notes { display: flex; flex-wrap: wrap; align-items: center; gap: 0.25rem 0.5rem; font-size: 0.875rem }
input.large { width: 1.6rem; height: 1.6rem }
a[href^="tel:"] { white-space: nowrap }

/* Approvals, and requests for a release */
:is(.applicants, .requests) li { flex-wrap: wrap }
:is(.applicants, .requests) li > div { flex: 1 1 16rem }
q { overflow-wrap: anywhere }

/* Held homes to phone */
.to-phone :is(a, small) { overflow-wrap: anywhere; white-space: normal }

@media print {
  .no-print, .shell > header { display: none }

  /* Paper can't scroll, so any text may be broken, and none can widen its column. */
  main { overflow-wrap: anywhere }
  .data-table table { table-layout: fixed }
  .data-table :is(th, td *) { white-space: normal }
  .data-table td { vertical-align: top }

  /* The note and the misses share the rest. */
  .visits th:is(:nth-child(-n+2), :last-child) { width: 14% }
  .visits th:nth-child(3) { width: 20% }
}
