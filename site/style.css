@import "stet/look";

/* A calm hospital blue, which leaves red and amber for what needs attention. */
@palette { color: #0b5cad; gray: cool }

/* Whatever a person typed may be one long word. A table scrolls instead, and a figure stays whole. */
body, dialog { overflow-wrap: anywhere }
table, .headline > b, .sum dd { overflow-wrap: normal }

.doorway { padding-block-start: 10vh }
.doorway > .brand { display: flex; gap: 0.5rem; align-items: center; justify-content: center; font-size: 1.25rem; font-weight: 650; text-decoration: none }
.doorway > .brand > svg { width: 2rem; height: 2rem }
.shell > header { height: auto; min-height: 3.25rem }
.shell > header > nav { flex-shrink: 0 }
.whoami { display: flex; max-width: 20vw; white-space: normal; gap: 0.5rem; align-items: center; color: inherit; line-height: 1.2; text-decoration: none }
main .alert { max-width: none }
form.card { align-content: start }
dialog { text-align: start; white-space: normal }
dialog hgroup > p:empty { display: none }
dialog hgroup:has(> p:empty) { margin-bottom: -0.5rem }
.list small { white-space: normal }
.side-form { align-self: start }
.short-form { max-width: 28rem }
.inline-form { display: grid; grid-template-columns: 1fr auto; align-items: end }
.inline-form > button { align-self: end }
.two-lines > small { display: block; color: var(--muted-foreground); font-weight: normal }

.sign-in { width: 100%; max-width: 24rem; margin-inline: auto }
.signed-out { visibility: hidden }
.sign-in-again { width: 26rem; border: 0; background: none; box-shadow: none }
.sign-in-again[open] { display: grid; gap: 1rem }
.sign-in-again > .row { order: -1 }
.sign-in-again::backdrop { background: var(--background) }
fieldset[name=code] { display: contents }

/* The four segments. Outstanding is hollow as well as red, so that it doesn't rest on color alone. */
:root {
  --used: light-dark(#7b8aa0, #8794a8);
  --returned: light-dark(#1a8a5c, #3fb984);
  --set-aside: light-dark(#3b8fe0, #62aaf0);
  --outstanding: light-dark(#c2321f, #ff8a76);
  --doubt: light-dark(#dfa021, #c9952e);
}

.segment { display: block; border-radius: 3px; print-color-adjust: exact }
.segment.used { background: var(--used) }
.segment.returned { background: var(--returned) }
.segment.set-aside { background: var(--set-aside) }
.segment.outstanding { background: color-mix(in srgb, var(--outstanding) 12%, transparent); box-shadow: inset 0 0 0 1.5px var(--outstanding) }

.bar { display: flex; gap: 2px; height: 0.75rem }
.bar > .segment { flex-basis: 0; min-width: 5px }

.boxes { --box: 1.5rem; display: grid; grid-template-columns: repeat(auto-fill, var(--box)); gap: calc(var(--box) / 6) }
.boxes.many { --box: 1rem }
.boxes > .segment { height: var(--box) }

.legend { display: flex; flex-wrap: wrap; gap: 0.25rem 1.25rem; margin: 0; padding: 0; list-style: none; font-size: 0.875rem; color: var(--muted-foreground) }
.legend > li { display: flex; gap: 0.4rem; align-items: center; margin: 0 }
.legend .segment { width: 0.75rem; height: 0.75rem }
.legend b { color: var(--foreground) }

/* Recalls */
.title-row, .badges { display: flex; flex-wrap: wrap; gap: 0.375rem 0.625rem; align-items: center }
.title-row > :first-child { margin: 0 }
.batch { padding: 0.05rem 0.45rem; border: 1px solid var(--border); border-radius: 4px; background: var(--muted); font-family: ui-monospace, monospace; font-weight: 600 }

.headline { margin: 0; color: var(--muted-foreground); font-size: 0.875rem }
.headline > b { display: block; color: var(--outstanding); font-size: 2.5rem; line-height: 1.1; font-variant-numeric: tabular-nums }
.headline.is-clear > b { color: var(--returned) }

.stats { margin-block: 1.5rem }
.recall-cards { display: grid; gap: 0.75rem; padding: 0; list-style: none }
.recall-card { --gap: 0.75rem; position: relative; display: grid; grid-template-columns: minmax(0, 1fr) 11rem; gap: 1rem; align-items: center; margin: 0 }
.recall-card:hover { border-color: var(--primary) }
.recall-card.urgent { border-inline-start: 4px solid var(--outstanding) }
.recall-card h2 a { color: inherit; text-decoration: none }
.recall-card h2 a::after { content: ""; position: absolute; inset: 0 }
.recall-card > .headline { text-align: end }

hgroup > .title-row { margin-top: 0.5rem }
.back { display: inline-flex; gap: 0.375rem; align-items: center; font-size: 0.875rem; text-decoration: none }
.advice { white-space: pre-line }
.balance > .headline { font-size: 1rem }
.balance > .headline > b { display: inline; font-size: 3rem }

.sum { display: grid; gap: 0.25rem; margin: 0; padding-top: 0.75rem; border-top: 1px solid var(--border); font-variant-numeric: tabular-nums }
.sum > div { display: flex; justify-content: space-between; gap: 1rem }
.sum :is(dt, dd) { margin: 0; color: inherit; font: inherit }
.sum > :last-child { padding-top: 0.375rem; border-top: 1px solid var(--border); font-weight: 650 }

.history { display: grid; gap: 0.75rem; padding: 0; list-style: none }
.history > li { display: grid; margin: 0; padding-inline-start: 0.75rem; border-inline-start: 2px solid var(--border) }
.history small { color: var(--muted-foreground) }
q { font-style: italic }

.fates { display: grid; gap: 0.5rem; margin: 0; padding: 0; border: 0 }
.fates > label { align-items: center; padding: 0.5rem 0.75rem; border: 1px solid var(--border); border-radius: var(--radius); cursor: pointer }
.fates > label:has(:checked) { border-color: var(--primary); background: color-mix(in srgb, var(--primary) 7%, transparent) }

.what { margin: 0 }
.inbox { --gap: 0.25rem; border-color: var(--doubt); background: color-mix(in srgb, var(--doubt) 8%, var(--card)) }
.inbox > h2 { display: flex; gap: 0.5rem; align-items: center }
.inbox li > div, .transfers li > div, .finds > li > div { flex-basis: 16rem }
.inbox li:last-child { padding-bottom: 0 }
.transfers > li, .finds > li { flex-wrap: wrap }
.finds :is(.badges, .leads:not(:empty)) { margin-top: 0.375rem }
.finds .leads small, .ending small { display: block; color: var(--muted-foreground) }
.reminder, .ending { margin: 0.25rem 0 0; font-size: 0.875rem }
.unmatched { width: fit-content; margin: 0; padding: 0.125rem 0.625rem; border-inline-start: 2px solid var(--border); color: var(--muted-foreground); font-size: 0.875rem }
.unmatched > b { color: var(--foreground) }

.trail { display: grid; grid-template-columns: repeat(auto-fill, minmax(min(100%, 19rem), 1fr)); gap: 0.75rem; padding: 0; list-style: none }
.trail > li { --gap: 0.625rem; margin: 0; align-content: start }
.holder { display: flex; gap: 0.875rem; align-items: center }
.holder h3 { margin: 0 }
.leads { display: grid; gap: 0.25rem; margin: 0; padding: 0; list-style: none; font-size: 0.875rem }
.leads > li { margin: 0; padding: 0.125rem 0.625rem; border-inline-start: 2px solid var(--border) }
.leads > .in-doubt, .unmatched.in-doubt { border-color: var(--doubt); background: color-mix(in srgb, var(--doubt) 12%, transparent) }
.phone { display: flex; gap: 0.375rem; align-items: center; color: var(--muted-foreground); font-size: 0.875rem }

.key-figure { font-weight: 650 }

.new-recall { max-width: none }
.issue-lines { display: grid; gap: 0.5rem }
.issue-lines label { display: flex; gap: 1rem; align-items: center; justify-content: space-between }
.issue-lines input { flex: none; width: 7rem }
.issue-lines input, .issue-lines + output { text-align: end }
.issue-lines + output { font-weight: 600 }

/* A name would crowd out the storeroom's links. */
@media (width < 60rem) { .whoami > .two-lines { display: none } }

@media (width < 40rem) {
  .recall-card { grid-template-columns: minmax(0, 1fr) }
  .recall-card > .headline { text-align: start }
  .recall-card > .headline > b { display: inline; font-size: 1.75rem }
}
