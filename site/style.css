@import "stet/look";

/* The build works out the page's colors from this one. `stet doc PAGE-PARTS.look` has the other settings, and the classes. */
@palette { color: #1f5f8b }

:root { --font-heading: "Iowan Old Style", Charter, "Palatino Linotype", Georgia, serif }

/* A dialog may be drawn inside a table's cell, and mustn't take after it. */
dialog { text-align: start; white-space: normal; font-weight: 400 }
label[for] { margin-bottom: .4rem }
label[for] + input { width: 100% }
td button.icon { margin-inline: 0 }

.account { overflow: hidden; max-width: 22vw; text-overflow: ellipsis; white-space: nowrap }
.short-form { max-width: 28rem }

.sign-in { width: 100%; max-width: 24rem; margin-inline: auto }
.signed-out { visibility: hidden }
.sign-in-again { width: 26rem; border: 0; background: none; box-shadow: none }
.sign-in-again[open] { display: grid; gap: 1rem }
.sign-in-again > .row { order: -1 }
.sign-in-again::backdrop { background: var(--background) }
textarea.lines { min-height: 12rem }

.subnav { display: flex; gap: 1.25rem; border-bottom: 1px solid var(--border) }
.subnav a { padding-block: .5rem; margin-bottom: -1px; color: var(--muted-foreground); text-decoration: none; font-weight: 500 }
.subnav a[aria-current] { color: var(--foreground); border-bottom: 2px solid var(--primary) }

/* An answer's status has the same color wherever it's shown. */
.tone-ready { --tone: light-dark(#1b6b43, #7fd6a6) }
.tone-awaiting { --tone: light-dark(#855200, #f0c070) }
.tone-overdue { --tone: light-dark(#b3261e, #ff9d94) }
.tone-split { --tone: var(--primary-text) }
.tone-unanswered, .tone-no_concern { --tone: var(--muted-foreground) }

.mark {
  display: inline-flex; align-items: center; gap: .3rem; padding: .1rem .5rem;
  border: 1px solid transparent; border-radius: 1rem;
  color: var(--tone); background: color-mix(in srgb, var(--tone) 12%, transparent);
  font-size: .85rem; font-weight: 550; white-space: nowrap;
}
.mark svg { width: 1em; height: 1em }
.mark.tone-unanswered { background: none; border: 1px dashed var(--tone) }
.mark.bare:not(.tone-unanswered) { background: none; font-weight: 400 }
.not-before { color: var(--tone); font-size: .85rem; font-weight: 550 }
.stats dd[class^=tone-] { color: var(--tone) }
.row-heading { min-height: 2.75rem; padding-block: .3rem; align-content: center; white-space: normal }
.given { padding-block: .35rem }
.aside { display: block; color: var(--muted-foreground); font-size: .8rem; overflow-wrap: anywhere }

/* What has stopped a delegate's save. Outside a dialog it's below the table, so that no button moves before they press again. */
.refusal { display: flex; align-items: start; gap: .5rem; padding: .75rem 1rem; border: 1px solid var(--border); border-inline-start: 4px solid var(--warning); border-radius: var(--radius); background: var(--background) }
.refusal.floating { position: sticky; bottom: calc(var(--look-bars) - 2.25rem); z-index: 2; max-width: 40rem; box-shadow: 0 .25rem 1.5rem #0004 }
.unseen { flex: 1; min-width: 0; overflow-wrap: anywhere }
.unseen p { margin: 0 }
.unseen ul { max-height: 30dvh; overflow-y: auto; margin: 0; padding: 0; list-style: none }
.unseen li { margin-top: .6rem }

/* The chair's grid and its current answer fit in the window together. The cursor stays clear of the pinned headings.
   Each row in view may have 193 answers to draw, so a taller box or shorter rows would be slower to open. */
.answers { display: flex; flex-direction: column; margin-top: 1rem; scroll-margin-block: 3.75rem }
@media screen { .answers { max-height: min(clamp(30rem, 100dvh - 21rem, 36rem), 100dvh - 7.5rem) } }
.survey { --heading-width: min(18rem, 36vw); min-height: 0; padding: 0; margin: 0; scroll-padding: 7.5rem 0 0 var(--heading-width) }
.survey th { white-space: normal }
.survey th:first-child { width: var(--heading-width) }
.current-answer { flex: none; min-height: 2lh }
.current-answer p { margin: 0; max-width: none; overflow-wrap: anywhere }

/* The buttons for the ticked delegations stay in reach all the way down the list. */
.chasing { position: sticky; top: 3.25rem; z-index: 2; display: flex; flex-wrap: wrap; align-items: center; gap: .25rem .5rem; padding-block: .6rem; background: var(--background) }
.tallies { margin-bottom: .75rem }
.tallies .badge { margin-inline: .25rem 0 }
.tallies :is(input, a, button) { scroll-margin-block: 6rem }
.outcome { scroll-margin-top: 9rem; overflow-wrap: anywhere }
.outcome:not(:empty) { margin-bottom: .75rem; padding: .6rem .9rem; border-radius: var(--radius); background: var(--muted) }
.outcome p { margin: 0; max-width: none }

/* The board. Its calendar runs down the end of every row. */
.board { --calendar-width: 28rem }
.board section { padding-top: 1.25rem }
.board h2 small, .topic h3 small { margin-inline-start: .4rem; color: var(--muted-foreground); font: 400 .85rem var(--font-sans); letter-spacing: 0 }
.board h2 { margin: 0; text-wrap: wrap; padding-bottom: .5rem; font-size: 1.2rem }
.board ul { margin: 0; padding: 0; list-style: none }
.topic { display: grid; grid-template-columns: minmax(0, 1fr) var(--calendar-width); gap: .75rem 2rem; padding-block: .9rem; border-top: 1px solid var(--border) }
.topic :is(h3, p) { margin: 0 }
.topic h3 { font-size: 1.05rem; overflow-wrap: anywhere }
.topic .about { display: grid; gap: .5rem; align-content: start }
.topic .when { display: flex; flex-wrap: wrap; gap: .5rem; align-content: start; align-items: center }
.members { display: flex; flex-wrap: wrap; gap: .35rem }
.members li { padding: .2rem .55rem; border-inline-start: 3px solid var(--tone); border-radius: .25rem; background: var(--muted); font-size: .85rem }
.members small { margin-inline-start: .25rem; color: var(--tone); white-space: nowrap }
.holdups { font-size: .85rem }
.holdups:empty { display: none }
.holdups b { color: var(--tone); font-weight: 550 }
.absentees { flex-basis: 100%; margin: 0; max-width: none; font-size: .85rem }
.absentees b { color: var(--muted-foreground); font-weight: 550 }
.suggestion { display: flex; align-items: center; gap: .6rem; justify-self: start; padding: .35rem .35rem .35rem .7rem; border-radius: var(--radius); background: color-mix(in srgb, var(--tone) 10%, transparent); font-size: .9rem }
.suggestion svg { flex: none; color: var(--tone) }
.suggestion button { flex: none; background: var(--background); color: var(--tone) }

.calendar { display: grid; grid-template-columns: repeat(14, minmax(0, 1fr)); gap: 2px; width: var(--calendar-width) }
.days { position: sticky; top: var(--look-bars); z-index: 1; margin-inline-start: auto; margin-bottom: -2.5rem; padding-block: .25rem; background: var(--background) }
.days a { display: grid; padding-block: .2rem; border-radius: .3rem; color: inherit; text-align: center; text-decoration: none; line-height: 1.2 }
.days a small { color: inherit; font-size: .65rem; opacity: .75 }
.days a:hover { background: var(--muted) }
.days a[aria-current] { background: var(--primary); color: var(--primary-foreground) }
.strip span { height: 1.35rem; border-radius: .2rem }
.strip .chosen { outline: 2px solid var(--primary); outline-offset: -1px }
.day-open { background: light-dark(#7cc79f, #2f7d55) }
.day-after_split { background: repeating-linear-gradient(135deg, light-dark(#8fc1e6, #3a77a5) 0 3px, light-dark(#e0effa, #17324a) 3px 6px) }
.day-waiting { background: light-dark(#f5e6c6, #453618) }
.day-doubtful { background: light-dark(#f3bdb8, #6b2a25) }
.day-unknown { border: 1px dashed var(--input) }
.legend { display: flex; flex-wrap: wrap; justify-content: end; gap: .4rem 1rem; color: var(--muted-foreground); font-size: .8rem }
.legend li { display: flex; align-items: center; gap: .35rem; padding-top: .75rem }
.legend span { width: .9rem; height: .9rem; border-radius: .2rem }

@media (width < 60rem) {
  .board { --calendar-width: 100% }
  .topic { grid-template-columns: minmax(0, 1fr) }
  .days { position: static; margin-bottom: 0 }
  .board h2 small { display: block; margin: 0 }
}

/* A published agenda. */
.paper { display: grid; gap: 1rem; border-top: 3px solid var(--primary) }
.paper h2, .paper h3, .paper ol > li::marker { font-family: var(--font-heading); font-weight: 650 }
.paper h2 { font-size: 1.35rem }
.paper h2 .badge { font-family: var(--font-sans); vertical-align: middle }
.paper h3, .paper ol > li::marker { font-size: 1.1rem }
.paper :is(hgroup, ol, h3, p) { margin: 0; overflow-wrap: anywhere }
.paper ol { display: grid; gap: 1rem }
.paper li p { display: flex; justify-content: space-between; align-items: center; flex-wrap: wrap; gap: .15rem 1rem; max-width: none; padding-block: .3rem; border-bottom: 1px dotted var(--border) }
.paper .note { font-style: italic; white-space: pre-line }
.paper > .stack:empty { display: none }

@media print { .screen-only { display: none } }

/* An agenda that's being drafted. */
.drafting { --column-width: 22rem; align-items: start }
.item-summary { display: flex; flex: 1; flex-wrap: wrap; justify-content: space-between; align-items: center; gap: .25rem .75rem; min-width: 0; padding-block: .2rem; overflow-wrap: anywhere }

/* What's being carried over. */
.carrying .stack { --gap: .6rem }
.carrying :is(h3, ol, p) { margin: 0; overflow-wrap: anywhere }
.carrying h3 { font: 550 1rem var(--font-sans) }
.carrying ol { max-height: max(8rem, 100dvh - 31rem); overflow-y: auto; padding-inline-start: 2.25rem }
.carrying li + li { margin-top: .4rem }

@media (width < 40rem) {
  .chasing small { flex-basis: 100% }
  td .segmented { margin-top: .5rem }
  .stats { display: grid; grid-template-columns: repeat(5, auto); gap: .6rem }
  .stats > div { display: flex; flex-direction: column; justify-content: space-between; min-width: 0; padding-top: .4rem }
  .stats dt { font-size: .75rem; line-height: 1.2 }
}
