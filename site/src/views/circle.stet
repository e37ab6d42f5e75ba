// The courtyard's circle, and the pieces that stand on it.
import ../art/card { CardShape, describe }
import ../art/portrait { PortraitShape }
import ../cast { name_of }
import ../rules/animals { Animal }
import ../rules/seats { Seat }
import ./geometry { card_point, circle_radius, seat_point }

pub view Circle(children: view()) {
  <svg class="circle" viewBox="-372 -264 744 528" role="group" aria-label="The circle">
    <g class="chalk">
      <circle class="floor" r={circle_radius + 12.0}/>
      <circle r={circle_radius - 12.0}/>
      <circle class="runes" r={circle_radius}/>
      <path
        class="faint"
        d="M0-120 14-34 62-62 34-14 120 0 34 14 62 62 14 34 0 120-14 34-62 62-34 14-120 0-34-14-62-62-14-34Z"
      />
      <circle class="faint" r="120"/>
    </g>
    children()
  </svg>
}

pub view Sitter(seat: Seat, ...g) {
  at = seat_point(seat)

  <g class="sitter" transform="translate({at.x} {at.y})" ...>
    <PortraitShape seat={seat}/>
    <rect class="name-tag" x="-36" y="31" width="72" height="23" rx="11.5"/>
    <text y="48">{name_of(seat)}</text>
  </g>
}

// The card glides across when its holder changes.
pub view HeldCard(animal: Animal, holder: Seat, ...g) {
  at = card_point(holder)

  <g
    class="held"
    style.translate="{at.x}px {at.y}px"
    role="img"
    aria-label="{name_of(holder)}, with {describe(animal)}"
    ...
  >
    <CardShape animal={animal}/>
  </g>
}
