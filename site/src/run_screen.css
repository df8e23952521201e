.note { max-width: none; margin-bottom: 1.5rem; white-space: pre-line; overflow-wrap: anywhere }
.paper { background: white; overflow: hidden; border: 1px solid var(--border); border-radius: 4px; box-shadow: 0 0.25rem 1rem #0001 }

/* This leaves room for the zoom buttons. */
.paper :global(.sheet) { padding-bottom: 3rem }

figure { display: grid; gap: 0.75rem; margin: 0 }

.sheet-and-order { margin-top: 2rem; display: grid; grid-template-columns: 23rem minmax(0, 1fr); gap: 1.5rem; align-items: start }

@media (width < 56rem) {
  .sheet-and-order { grid-template-columns: minmax(0, 1fr) }
}
