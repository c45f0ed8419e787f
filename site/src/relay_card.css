.dot { flex: none; align-self: center; width: .75rem; height: .75rem; border-radius: 50%; background: var(--helper) }
.dot.nobody { border: 1.5px dashed var(--gap-edge); background: var(--gap-fill) }
.length { min-width: 3.25rem; text-align: end }
.relay .hours { max-width: 50%; white-space: normal; text-align: end }
select { max-width: 16rem }
