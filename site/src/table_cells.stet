// The cells that a run's tables have in common.
import ../../share/cards { Card }
import ./portrait { DogName }

pub view DogCell(card: Card, is_mine: Bool) {
  <span class="dog-name">
    <DogName card={card}/>
    if is_mine { <span class="badge">"Yours"</span> }
  </span>
}

pub view HandlerCell(name: Str, email: Str) {
  <div class="handler">"{name} " <small class="muted">{email}</small></div>
}
