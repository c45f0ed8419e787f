.handover { gap: .5rem; padding-block-start: 1rem; border-block-start: 1px solid var(--border) }
.handover h3 { margin: 0 }
