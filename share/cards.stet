// What's printed on a dog's card. A form shows the message that follows each `where`.
import unicode

pub type DogName = Text
  where not unicode.trim(it).is_empty() and it.char_count() <= 24,
    "Enter a name of up to 24 characters."

pub type Breed = Text where it.char_count() <= 32, "Keep the breed to 32 characters."
pub type Motto = Text where it.char_count() <= 60, "Keep this to 60 characters."

pub type Color = teal | sky | violet | rose | tomato | honey | leaf | slate
pub type Coat = golden | cream | red | chocolate | gray | black | white
pub type Ears = floppy | pointed | folded | curly
pub type Marking = plain | blaze | patch | spots

pub data Card {
  name: DogName,
  breed: Breed = "",
  motto: Motto = "",
  color: Color = :teal,
  coat: Coat = :golden,
  ears: Ears = :floppy,
  marking: Marking = :plain,
}
