// A handler's own dogs.
import ../../src/dogs
import ./layout { Shell }

view DogsScreen() at "/" in Shell {
  live my_dogs = await Server.dogs.mine()

  <title>"My dogs"</title>
  <h1>"My dogs"</h1>
  <ul class="list">
    for dog in @my_dogs { <li>{dog.card.name}</li> }
  </ul>
}
