.note { white-space: pre-line; overflow-wrap: anywhere }
.paper { overflow: hidden; border: 1px solid var(--border); border-radius: 4px; box-shadow: 0 0.25rem 1rem #0001 }
figure { display: grid; gap: 0.75rem; margin: 0 }
