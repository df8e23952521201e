.dog { padding-bottom: 1rem; border-bottom: 1px solid var(--border) }
.dog:last-child { padding-bottom: 0; border: 0 }
form { gap: 0.625rem }
form > .row { --gap: 0.5rem; align-items: start }
.badge { align-self: center }
.terms { display: grid; grid-template-columns: repeat(2, minmax(0, 1fr)); gap: 0.5rem }
.terms input { width: 100%; min-width: 0 }
output { color: var(--muted-foreground) }
output:empty { position: absolute }
