form { max-width: none }
.designer { display: grid; grid-template-columns: 18rem minmax(0, 40rem); gap: 3rem; align-items: start }
.preview { position: sticky; top: 5rem; filter: drop-shadow(0 0.5rem 0.75rem #0002) }
.columns { --column-width: 15rem; --gap: 1rem }

fieldset { padding: 0; border: 0 }
.choices { display: flex; flex-wrap: wrap; gap: 0.25rem }

.choice {
  --portrait-size: 2.75rem;
  position: relative;
  display: grid;
  grid-template-columns: none;
  justify-items: center;
  gap: 0.25rem;
  width: 4.5rem;
  padding: 0.375rem 0;
  border: 2px solid transparent;
  border-radius: var(--radius);
  font-size: 0.8rem;
  text-transform: capitalize;
  cursor: pointer;
}

.choice input { position: absolute; inset: 0; width: 100%; height: 100%; margin: 0; opacity: 0; cursor: pointer }
.choice:hover { background: var(--muted) }
.choice:has(:checked) { border-color: var(--primary); background: var(--card) }
.choice:has(:focus-visible) { outline: 2px solid var(--ring); outline-offset: 2px }

@media (width < 48rem) {
  .designer { grid-template-columns: minmax(0, 1fr); gap: 1.5rem }
  .preview { position: static; width: 11rem; margin-inline: auto }
}
