@import "stet/look";

@palette { color: #4a48c9; gray: warm }

/* Amber is kept for gaps, so no helper has it. Each helper's color can carry white text. */
:root {
  --radius: .7rem;
  --gap-edge: light-dark(#d97706, #f59e0b);
  --gap-fill: light-dark(#fff6e0, #3a2a0c);
  --gap-text: light-dark(#92400e, #fcd34d);
}
.helper-0 { --helper: #5553d6 }
.helper-1 { --helper: #0f7f78 }
.helper-2 { --helper: #c2366f }
.helper-3 { --helper: #0b74ad }
.helper-4 { --helper: #4d7c0f }
.helper-5 { --helper: #96399f }
.helper-6 { --helper: #5b6779 }

dialog.confirm p { white-space: pre-line }

.sign-in { width: 100%; max-width: 24rem; margin-inline: auto }
.signed-out { visibility: hidden }
.sign-in-again { width: 26rem; border: 0; background: none; box-shadow: none }
.sign-in-again[open] { display: grid; gap: 1rem }
.sign-in-again > .row { order: -1 }
.sign-in-again::backdrop { background: var(--background) }
fieldset[name=code] { display: contents }

/* A form's fields, side by side where there's room. */
.fields { display: grid; gap: 1rem; grid-template-columns: repeat(auto-fit, minmax(8.5rem, 1fr)); align-items: start }
@media (width < 32rem) { .fields > :first-child:nth-last-child(3) { grid-column: 1 / -1 } }
.slim { width: 100%; max-width: 38rem; margin-inline: auto }

.cards { display: grid; gap: 1rem; grid-template-columns: repeat(auto-fit, minmax(min(100%, 24rem), 1fr)); align-items: start }
.note { padding-inline-start: .75rem; border-inline-start: 3px solid var(--border); color: var(--muted-foreground); white-space: pre-line; overflow-wrap: anywhere }
.hours { font-variant-numeric: tabular-nums; white-space: nowrap }
.forecast { min-height: 1lh }
.verdict { padding: .75rem 1rem; border-radius: var(--radius); background: color-mix(in oklab, var(--primary) 10%, var(--card)); font-size: 1rem; font-weight: 600 }
.cards form { max-width: none }
