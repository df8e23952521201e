// A handler's own dogs.
import ../../src/dogs
import ./dog_card { DogCard }
import ./layout { Shell }

view DogsScreen() at "/" in Shell {
  live my_dogs = await Server.dogs.mine()

  <title>"My dogs"</title>
  <h1>"My dogs"</h1>
  <ul class="dogs">
    for dog in @my_dogs { <li><DogCard card={dog.card}/></li> }
  </ul>
}
