@import "stet/look";

/* The build works out the page's colors from this one. `stet doc PAGE-PARTS.look` has the other settings, and the classes. */
@palette { color: #1f5f8b }

:root { --font-heading: "Iowan Old Style", Charter, "Palatino Linotype", Georgia, serif }

.short-form { max-width: 28rem }

.sign-in { width: 100%; max-width: 24rem; margin-inline: auto }
.signed-out { visibility: hidden }
.sign-in-again { width: 26rem; border: 0; background: none; box-shadow: none }
.sign-in-again[open] { display: grid; gap: 1rem }
.sign-in-again > .row { order: -1 }
.sign-in-again::backdrop { background: var(--background) }
fieldset[name=code] { display: contents }
textarea.lines { min-height: 12rem }

.subnav { display: flex; gap: 1.25rem; border-bottom: 1px solid var(--border) }
.subnav a { padding-block: .5rem; margin-bottom: -1px; color: var(--muted-foreground); text-decoration: none; font-weight: 500 }
.subnav a[aria-current] { color: var(--foreground); border-bottom: 2px solid var(--primary) }

/* An answer's status has the same color wherever it's shown. */
.tone-ready { --tone: light-dark(#1b6b43, #7fd6a6) }
.tone-awaiting { --tone: light-dark(#855200, #f0c070) }
.tone-overdue { --tone: light-dark(#b3261e, #ff9d94) }
.tone-unanswered, .tone-no_concern { --tone: var(--muted-foreground) }

.mark {
  display: inline-flex; align-items: center; gap: .3rem; padding: .1rem .5rem;
  border: 1px solid transparent; border-radius: 1rem;
  color: var(--tone); background: color-mix(in srgb, var(--tone) 12%, transparent);
  font-size: .85rem; font-weight: 550; white-space: nowrap;
}
.mark svg { width: 1em; height: 1em }
.mark.tone-unanswered { background: none; border: 1px dashed var(--tone) }
.stats dd[class^=tone-] { color: var(--tone) }
.aside { display: block; color: var(--muted-foreground); font-size: .8rem; overflow-wrap: anywhere }
