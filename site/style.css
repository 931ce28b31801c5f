@import "stet/look";

/* A calm hospital blue, which leaves red and amber for what needs attention. */
@palette { color: #0b5cad; gray: cool }

.doorway { padding-block-start: 10vh }
.doorway > .brand { display: flex; gap: 0.5rem; align-items: center; justify-content: center; font-size: 1.25rem; font-weight: 650; text-decoration: none }
.whoami { display: flex; gap: 0.5rem; align-items: center; color: inherit; text-decoration: none }
.short-form { max-width: 28rem }
.inline-form { display: grid; grid-template-columns: 1fr auto; align-items: end }
.two-lines > small { display: block; color: var(--muted-foreground); font-weight: normal }

.sign-in { width: 100%; max-width: 24rem; margin-inline: auto }
.signed-out { visibility: hidden }
.sign-in-again { width: 26rem; border: 0; background: none; box-shadow: none }
.sign-in-again[open] { display: grid; gap: 1rem }
.sign-in-again > .row { order: -1 }
.sign-in-again::backdrop { background: var(--background) }
fieldset[name=code] { display: contents }
