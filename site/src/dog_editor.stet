// Adding a dog and editing its card, beside a preview that follows what's typed.
import editing { Draft }
import router
import ../../share/cards { Card, Coat, Color, Ears, Marking }
import ../../src/dogs
import ./dog_card { DogCard }
import ./layout { Field, Shell }
import ./portrait { Portrait }

// `run` is the id of the run to go back to, if they came here to order.
view NewDogScreen(run: Text? = none) at "/dogs/new" in Shell {
  var draft = Draft<Card>.blank()

  <title>"Add a dog"</title>
  <h1>"Add a dog"</h1>
  <form
    edits={edit @draft}
    key={1}
    on.submit={
      _ = await Server.dogs.add(form)
      if run is some(id) { router.push("/runs/{id}") } else { router.push("/dogs") }
    }
  >
    <CardFields card={edit @draft} save_label="Add dog"/>
  </form>
}

view EditDogScreen(id: Text) at "/dogs/{id}" in Shell {
  live dog = await Server.dogs.one(id)
  var draft = Draft.of(@dog.card)

  <title>"{@dog.card.name}'s card"</title>
  <h1>"{@dog.card.name}'s card"</h1>
  <form
    edits={edit @draft}
    key={id}
    on.submit={
      await Server.dogs.change(id, form)
      router.push("/dogs")
    }
  >
    <CardFields card={edit @draft} save_label="Save card"/>
  </form>
}

// The card as far as it has been filled in.
fn preview_of(card: Draft<Card>) -> Card {
  Card {
    name: card.name.value() else "Your dog",
    breed: card.breed.value() else "",
    motto: card.motto.value() else "",
    color: card.color.value() else :teal,
    coat: card.coat.value() else :golden,
    ears: card.ears.value() else :floppy,
    marking: card.marking.value() else :plain,
  }
}

// Each group of radio buttons needs its own name, or Stet can't put its choice back after a reload.
view CardFields(edit card: Draft<Card>, save_label: Str) {
  live preview = preview_of(@card)

  <div class="designer">
    <div class="preview"><DogCard card={@preview}/></div>
    <div class="stack">
      <div class="columns">
        <Field label="Name" value={edit @card.name} required autocomplete="off"/>
        <Field label="Breed" value={edit @card.breed} placeholder="Optional"/>
      </div>
      <Field
        label="Motto"
        value={edit @card.motto}
        placeholder="Optional, such as “Loves story time”"
      />
      <Choices legend="Coat">
        for coat in Coat.all {
          <Choice label={coat.name} look={Card { ..@preview, coat }}>
            <input type="radio" name="coat" value={coat} checked={edit @card.coat}/>
          </Choice>
        }
      </Choices>
      <div class="columns">
        <Choices legend="Ears">
          for ears in Ears.all {
            <Choice label={ears.name} look={Card { ..@preview, ears }}>
              <input type="radio" name="ears" value={ears} checked={edit @card.ears}/>
            </Choice>
          }
        </Choices>
        <Choices legend="Markings">
          for marking in Marking.all {
            <Choice label={marking.name} look={Card { ..@preview, marking }}>
              <input type="radio" name="marking" value={marking} checked={edit @card.marking}/>
            </Choice>
          }
        </Choices>
      </div>
      <Choices legend="Card color">
        for color in Color.all {
          <Choice label={color.name} look={Card { ..@preview, color }}>
            <input type="radio" name="color" value={color} checked={edit @card.color}/>
          </Choice>
        }
      </Choices>
      <div class="row">
        <button class="primary">{save_label}</button>
        <button type="button" on.click={router.push("/dogs")}>"Cancel"</button>
      </div>
    </div>
  </div>
}

view Choices(legend: Str, children: view()) {
  <fieldset><legend>{legend}</legend><div class="choices">children()</div></fieldset>
}

// A radio button, drawn as the dog would look if it were chosen.
view Choice(label: Str, look: Card, children: view()) {
  <label class="choice">children() <Portrait card={look}/> {label}</label>
}
