.timeline { display: grid; grid-template-columns: 8rem minmax(0, 1fr); gap: .5rem 1rem; align-items: center }
.name { overflow: hidden; text-overflow: ellipsis; white-space: nowrap }

.axis { grid-column: -2; position: relative; height: 1.25rem; color: var(--muted-foreground); font-size: .75rem }
.axis span { position: absolute; padding-left: .3rem; border-left: 1px solid var(--border); white-space: nowrap }

.track { position: relative; height: 2rem; border-radius: .5rem }
.timeline .strip { height: 3rem }
.lane { background: color-mix(in oklab, var(--muted) 60%, transparent) }
.tick { position: absolute; inset-block: 0; border-left: 1px solid var(--card) }

.bar { position: absolute; inset-block: 0; display: flex; align-items: center; justify-content: center; overflow: hidden; border-radius: .5rem; font-size: .8125rem; font-weight: 600 }
.bar span { padding-inline: .25rem; overflow: hidden; text-overflow: ellipsis; white-space: nowrap }
.strip .bar { outline: 1px solid var(--card) }

.leg, .offer, .busy, .gap { print-color-adjust: exact }
.leg { background: var(--helper); color: white }
.offer { background: color-mix(in oklab, var(--helper) 26%, var(--card)); box-shadow: inset 0 0 0 1px color-mix(in oklab, var(--helper) 70%, var(--card)) }
.busy { background: repeating-linear-gradient(45deg, color-mix(in oklab, var(--foreground) 35%, transparent) 0 1.5px, transparent 1.5px 5px) }
.gap { border: 1.5px dashed var(--gap-edge); background: var(--gap-fill); color: var(--gap-text) }

.legend { --helper: var(--muted-foreground); display: flex; flex-wrap: wrap; justify-content: end; gap: .25rem 1rem; margin: 0; padding: 0; color: var(--muted-foreground); font-size: .75rem }
.legend li { display: flex; align-items: center; gap: .35rem; margin: 0 }
.legend i { width: 1.1rem; height: .75rem; border-radius: .2rem }

/* On a phone each name goes above its lane, and every other hour is left unlabeled. */
@media (width < 48rem) {
  .timeline { grid-template-columns: minmax(0, 1fr); gap: .2rem }
  .name { margin-top: .4rem; font-size: .8125rem }
  strong.name, .axis span:nth-child(even) { display: none }
  .legend { justify-content: start }
}
