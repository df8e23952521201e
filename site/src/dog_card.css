/* A card is ink on paper, so it looks the same in dark mode. */
.dog-card { container-type: inline-size; print-color-adjust: exact }

.face {
  display: flex;
  flex-direction: column;
  align-items: center;
  gap: 1.5cqw;
  height: 140cqw;
  padding: 0 4cqw 3cqw;
  overflow: hidden;
  border: 3.5cqw solid var(--card-color);
  border-radius: 6cqw;
  background: #fffdf8;
  color: #2b2527;
  line-height: 1.12;
  text-align: center;
  overflow-wrap: anywhere;
}

.banner {
  margin: -1px 0 3cqw;
  padding: 0.5cqw 6cqw 2.5cqw;
  border-radius: 0 0 4cqw 4cqw;
  background: var(--card-color);
  color: white;
  font-size: 5.5cqw;
  font-weight: 700;
  letter-spacing: 0.12em;
  text-transform: uppercase;
}

/* The portrait gives way to the words, so that none is cut off. */
.face > :global(.portrait) { flex: 0 1 76cqw; width: 100%; min-height: 0 }

/* These are registered so that each is worked out where it's set, against its own container. */
@property --room { syntax: "<length>"; inherits: true; initial-value: 0px }
@property --needed { syntax: "<length>"; inherits: false; initial-value: 0px }

/* The box is as wide as the room on the card, unless an unseen copy of the words needs more. Then
   it sticks out to the left, and the name is scaled back into the room. src/dog_card.tests has
   copies of its font size and of the face's line height. */
.name-box {
  --room: 85cqw;
  align-self: end;
  width: max-content;
  min-width: var(--room);
  margin: 1cqw calc((100% - var(--room)) / 2) 0 0;
  font-family: var(--font-heading);
  font-size: 14cqw;
  font-weight: 600;
}

.name-box.long { font-size: 9.5cqw }
.name-box::before { content: attr(data-words); display: block; height: 0; overflow: hidden; visibility: hidden; white-space: pre-line }
.gauge { container-type: inline-size }

/* tan(atan2(a, b)) is a / b, which not every browser can work out for two lengths. */
.name {
  --needed: 100cqw;
  display: block;
  font-weight: inherit;
  scale: min(1, tan(atan2(var(--room), var(--needed))));
  transform-origin: right;
}

.name > span { white-space: nowrap }

.breed { color: var(--card-color); font-size: 6.2cqw; font-weight: 700 }
.motto { margin-block: auto; text-wrap: balance; font-size: 6.2cqw }
