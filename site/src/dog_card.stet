// A dog's keepsake card. It's as wide as its parent, and everything on it scales with that.
import ../../share/cards { Card }
import ./portrait { Portrait }

pub view DogCard(card: Card) {
  <div class="dog-card color-{card.color.name}">
    <div class="face">
      <span class="banner">"Therapy dog"</span>
      <Portrait card={card}/>
      <strong class="name" class.long={card.name.char_count() > 10}>{card.name}</strong>
      if not card.breed.is_blank() { <span class="breed">{card.breed}</span> }
      if not card.motto.is_blank() { <em class="motto">{card.motto}</em> }
    </div>
  </div>
}
