// A handler's own dogs.
import calls
import icons { Icon }
import widgets/dialog
import ../../src/dogs { OwnDog }
import ./dog_card { DogCard }
import ./layout { Shell }

view DogsScreen() at "/dogs" in Shell {
  live my_dogs = await Server.dogs.mine()

  <title>"My dogs"</title>
  <header>
    <hgroup>
      <h1>"My dogs"</h1>
      <p>"Design a card once, and order it in any print run."</p>
    </hgroup>
    <a class="button primary" href="/dogs/new"><Icon name={icons.plus}/>"Add a dog"</a>
  </header>
  if @my_dogs.is_empty() {
    <p class="empty">
      "You haven't added a dog yet. It takes a minute, and you get to pick the ears."
    </p>
  }
  <ul class="dogs">
    for dog in @my_dogs { <DogTile dog={dog}/> }
  </ul>
}

view DogTile(dog: OwnDog) {
  live name = dog.card.name
  live decision = calls.deciding_on(dog)

  <li>
    <DogCard card={dog.card}/>
    <div class="row">
      <a class="button small" href="/dogs/{dog.id}" aria-label="Edit {@name}'s card">"Edit card"</a>
      <button
        class="ghost small end"
        aria-label="Remove {@name}"
        on.click={
          if await dialog.confirm("Remove {@name}?", accept: "Remove", is_destructive: true) {
            await Server.dogs.remove(@decision.seen)
          }
        }
      >
        "Remove"
      </button>
    </div>
  </li>
}
