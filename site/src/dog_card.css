/* A card is ink on paper, so it looks the same in dark mode. */
.dog-card { container-type: inline-size; print-color-adjust: exact }

.face {
  display: flex;
  flex-direction: column;
  align-items: center;
  gap: 1.5cqw;
  height: 140cqw;
  padding: 0 4cqw 3cqw;
  overflow: hidden;
  border: 3.5cqw solid var(--card-color);
  border-radius: 6cqw;
  background: #fffdf8;
  color: #2b2527;
  line-height: 1.12;
  text-align: center;
  overflow-wrap: anywhere;
}

.banner {
  margin: -1px 0 3cqw;
  padding: 0.5cqw 6cqw 2.5cqw;
  border-radius: 0 0 4cqw 4cqw;
  background: var(--card-color);
  color: white;
  font-size: 5.5cqw;
  font-weight: 700;
  letter-spacing: 0.12em;
  text-transform: uppercase;
}

/* The portrait gives way to the words, so that none is cut off. */
.face > :global(.portrait) { flex: 0 1 76cqw; width: 100%; min-height: 0 }

.name { margin-top: 1cqw; font-family: var(--font-heading); font-size: 14cqw }
.name.long { font-size: 9.5cqw }
.breed { color: var(--card-color); font-size: 6.2cqw; font-weight: 700 }
.motto { margin-block: auto; text-wrap: balance; font-size: 6.2cqw }
