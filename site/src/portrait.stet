// A drawing of a dog, in the coat, ears and bandana that its handler chose. portrait.css has the
// colors.
import ../../share/cards { Card, Ears, Marking }

pub view Portrait(card: Card, ...svg) {
  <svg
    class="portrait coat-{card.coat.name} color-{card.color.name}"
    viewBox="0 0 100 100"
    aria-hidden="true"
    ...
  >
    <circle class="backdrop" cx="50" cy="50" r="50"/>
    <path class="fur" d="M32 68 Q26 80 25 93.3 A50 50 0 0 0 75 93.3 Q74 80 68 68 Z"/>
    <path class="bandana" d="M30 71 Q50 80 70 71 L73 78 Q62 86 50 98 Q38 86 27 78 Z"/>
    if card.ears is :pointed { <EarPair ears={card.ears}/> }
    <path
      class="fur"
      d="M50 20 C68 20 76 32 76 48 C76 66 64 78 50 78 C36 78 24 66 24 48 C24 32 32 20 50 20 Z"
    />
    <Markings marking={card.marking}/>
    <Face/>
    if card.ears is not :pointed { <EarPair ears={card.ears}/> }
  </svg>
}

pub view DogName(card: Card) {
  <span class="dog-name"><Portrait card={card}/><strong>{card.name}</strong></span>
}

view Face() {
  <ellipse class="muzzle" cx="50" cy="62" rx="15" ry="12.5"/>
  <path class="tongue" d="M45.5 65 H54.5 V70 A4.5 4.5 0 0 1 45.5 70 Z"/>
  <path class="mouth" d="M50 58 V63 M41 63 Q45.5 69 50 63 Q54.5 69 59 63"/>
  <path class="ink" d="M44 54.5 Q50 51.5 56 54.5 Q55 60.5 50 61 Q45 60.5 44 54.5 Z"/>
  for x in [39, 61] {
    <circle class="eye" cx={x} cy="44" r="3.6"/>
    <circle fill="white" cx={x + 1} cy="43" r="1.1"/>
  }
}

view Markings(marking: Marking) {
  match marking {
    :plain => {}
    :blaze => <path class="blaze" d="M46 20.3 Q50 19.7 54 20.3 Q52 40 59 54 H41 Q48 40 46 20.3 Z"/>
    :patch => <ellipse class="mark" cx="62" cy="42" rx="10" ry="11.5"/>
    :spots => {
      for (x, y, r) in [
        (45, 28, 3), (57, 32, 2), (67, 55, 3), (33, 56, 2), (51, 39, 2), (39, 35, 2),
      ]
          key x {
        <circle class="mark" cx={x} cy={y} r={r}/>
      }
    }
  }
}

// The right ear is the left one in a mirror.
view EarPair(ears: Ears) {
  <Ear ears={ears}/>
  <g transform="translate(100 0) scale(-1 1)"><Ear ears={ears}/></g>
}

view Ear(ears: Ears) {
  match ears {
    :floppy => <path
      class="ear"
      d="M37 22 C22 19 11 36 13 56 C14 67 25 67 28 56 C30 45 30 32 37 22 Z"
    />
    :folded => <path
      class="ear"
      d="M40 21 C31 14 17 18 14 27 C15 36 20 43 25 44 C30 38 36 29 40 21 Z"
    />
    :pointed => {
      <path class="ear" d="M25 42 C19 30 20 16 24 9 C33 11 42 18 45 24 Z"/>
      <path class="tongue" d="M28 33 C25 27 25 20 26.5 15 C31 17 35 20 38 24 Z"/>
    }
    :curly => {
      for (x, y, r) in [(43, 20, 8), (26, 32, 9), (20, 43, 9), (21, 55, 9)] key x {
        <circle class="ear" cx={x} cy={y} r={r}/>
      }
    }
  }
}
