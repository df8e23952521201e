// A dog's keepsake card. It's as wide as its parent, and everything on it scales with that.
import ../../share/cards { Card }
import ./portrait { Portrait }

pub view DogCard(card: Card) {
  <div class="dog-card color-{card.color.name}">
    <div class="face">
      <span class="banner">"Therapy dog"</span>
      <Portrait card={card}/>
      <FittedName name={card.name}/>
      if not card.breed.is_blank() { <span class="breed">{card.breed}</span> }
      if not card.motto.is_blank() { <em class="motto">{card.motto}</em> }
    </div>
  </div>
}

const longest_short_name = 10

// A name that takes a new line only between its words. It's made smaller in two ways:
// - For its height, a long name gets a smaller font, so that it takes fewer and lower lines.
// - For its width, dog_card.css measures the widest word, and scales the name until that fits.
// Neither can do the other's job. Ten wide letters can be too wide for a card, and scaling neither
// frees any height nor touches a name of many short words.
view FittedName(name: Str) {
  live words = words_of(name)

  <div
    class="name-box"
    class.long={name.char_count() > longest_short_name}
    data-words={@words.join("\n")}
  >
    <div class="gauge">
      <strong class="name">
        for i, word in @words key i { <span>{word}</span><wbr/> }
      </strong>
    </div>
  </div>
}

// Each word keeps the space or the hyphen that ends it. An old name's line break shows as a space.
fn words_of(name: Str) -> List<Text> {
  var words = List<Text>(), word = ""
  for c in name.chars {
    word.push_char(c)
    if c is ' ' | '\u{3000}' | '\n' | '-' | '\u{2010}' { words.push(replace(edit word, "")) }
  }

  if not word.is_empty() { words.push(word) }
  words
}

expect words_of("Sir Mary-Lou/Bo") == ["Sir ", "Mary-", "Lou/Bo"]
