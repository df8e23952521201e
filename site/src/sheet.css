/* This is paper, so it's white in dark mode too. */
.sheet {
  display: grid;
  grid-template-columns: repeat(var(--columns), minmax(0, 10rem));
  justify-content: center;
  gap: calc(2.25rem / var(--columns));
  width: 100%;
  padding: clamp(0.5rem, 2.5vw, 1.5rem);
  background: white;
}

.free-space { aspect-ratio: 5 / 7; border: 1.5px dashed #c9c1b6; border-radius: 6% / 4.3% }
