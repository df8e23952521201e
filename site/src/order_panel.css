.dog { padding-bottom: 1rem; border-bottom: 1px solid var(--border) }
.dog:last-child { padding-bottom: 0; border: 0 }
form { gap: 0.625rem }
form > .row { --gap: 0.5rem; align-items: start }
.badge { align-self: center }
.quantity { flex: 1 1 7rem; min-width: 0 }
.quantity input { width: 100%; min-width: 0 }
output { color: var(--muted-foreground) }
output:empty { position: absolute }
