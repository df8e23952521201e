// What a visitor sees, at any address.
import ../../share/cards { Card }
import ./dog_card { DogCard }
import ./sign_in { SignInForm }

const samples: List<Card> = [
  Card {
    name: "Juniper",
    breed: "Border Collie",
    motto: "A very good listener",
    color: :violet,
    coat: :black,
    ears: :folded,
    marking: :blaze,
  },
  Card { name: "Biscuit", breed: "Golden Retriever", motto: "Loves story time" },
  Card {
    name: "Mochi",
    breed: "Poodle",
    motto: "Softer than I look",
    color: :tomato,
    coat: :cream,
    ears: :curly,
  },
]

pub view Welcome() {
  <main class="welcome">
    <div>
      <div class="fan" aria-hidden="true">
        for card in samples key card.name { <div><DogCard card={card}/></div> }
      </div>
      <h1>"Card Run"</h1>
      <p class="muted">
        "Keepsake cards for our therapy dogs to leave behind on visits. Design your dog's card and say how many you need, and we'll share one sheet so that the team prints as little as it can."
      </p>
    </div>
    <SignInForm/>
  </main>
}
