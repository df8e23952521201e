.open-run {
  display: grid;
  grid-template-columns: minmax(0, 1fr) minmax(0, 26rem);
  gap: 1.5rem 3rem;
  align-items: center;
  margin-bottom: 1.5rem;
  padding: clamp(1rem, 3vw, 2rem);
}

.open-run .stack { --gap: 0.75rem; justify-items: start; align-items: start }
.open-run h2 { font-family: var(--font-heading); font-size: 1.75rem; overflow-wrap: anywhere }
.open-run h2 a { color: inherit; text-decoration: none }
.open-run h2 a:hover { text-decoration: underline }
.waiting { overflow-wrap: anywhere }

@media (width < 48rem) {
  .open-run { grid-template-columns: minmax(0, 1fr) }
}
