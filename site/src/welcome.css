.welcome {
  display: grid;
  grid-template-columns: minmax(0, 32rem) minmax(0, 24rem);
  gap: 2rem 5rem;
  place-content: center;
  align-items: center;
  min-height: 100dvh;
  padding: 2rem 1.5rem;
  overflow-x: clip;
}

h1 { margin-bottom: 0.5rem; font-size: 2.75rem }
p { font-size: 1.125rem }

.fan { display: grid; grid-template-columns: repeat(3, 1fr); margin: 0 1rem 3rem }
.fan > div { filter: drop-shadow(0 0.5rem 0.75rem #0003) }
.fan > :nth-child(1) { rotate: -8deg; translate: 2% 7% }
.fan > :nth-child(2) { z-index: 1; scale: 1.08 }
.fan > :nth-child(3) { rotate: 8deg; translate: -2% 7% }

@media (width < 56rem) {
  .welcome { grid-template-columns: minmax(0, 24rem) }
  p { font-size: 1rem }
}
