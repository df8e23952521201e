/* This is paper, so it's white in dark mode too. */
.sheet {
  display: grid;
  grid-template-columns: repeat(var(--columns), minmax(0, 10rem));
  justify-content: center;
  gap: calc(2.25rem / var(--columns));
  width: 100%;
  padding: clamp(0.5rem, 2.5vw, 1.5rem);
  background: white;
}

.free-space { aspect-ratio: 5 / 7; border: 1.5px dashed #c9c1b6; border-radius: 6% / 4.3% }

.thumbnail {
  grid-template-columns: repeat(var(--columns), minmax(0, 4.5rem));
  gap: calc(1.5rem / var(--columns));
  padding: 0.75rem;
  border: 1px solid var(--border);
  border-radius: 4px;
  box-shadow: 0 0.25rem 1rem #0001;
}

.small-card {
  --portrait-size: 86%;
  display: grid;
  place-items: center;
  aspect-ratio: 5 / 7;
  border-radius: 10% / 7%;
  background: var(--card-color);
}

/* On paper the sheet is as large as fits on one page. A card is 5 wide for every 7 high. */
@media print {
  .sheet:not(.thumbnail) {
    grid-template-columns: repeat(var(--columns), minmax(0, 1fr));
    gap: 0;
    width: min(100%, 99vh * var(--columns) * 5 / (var(--rows) * 7));
    margin: 0 auto;
    padding: 0;
    break-inside: avoid;
  }

  .sheet > :global(.dog-card) { scale: 0.96 }
}
