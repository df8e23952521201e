.dogs {
  display: grid;
  grid-template-columns: repeat(auto-fill, minmax(min(12rem, 40vw), 1fr));
  gap: 1.5rem;
  padding: 0;
  list-style: none;
}

.dogs li { display: grid; gap: 0.5rem; margin: 0 }
