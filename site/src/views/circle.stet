// The courtyard's circle, and the pieces that stand on it.
import icons { Icon }
import ../art/card { CardShape, describe }
import ../art/portrait { PortraitShape }
import ../cast { name_of }
import ../rules/animals { Animal }
import ../rules/seats { Seat }
import ./geometry { card_point, circle_radius, name_point, name_size, seat_point }

pub view Circle(children: view()) {
  <svg class="circle" viewBox="-372 -264 744 528" role="group" aria-label="The circle">
    <g class="chalk">
      <circle class="floor" r={circle_radius + 12.0}/>
      <circle r={circle_radius - 12.0}/>
      <circle class="runes" r={circle_radius}/>
      <path
        class="faint"
        d="M0-120 14-34 62-62 34-14 120 0 34 14 62 62 14 34 0 120-14 34-62 62-34 14-120 0-34-14-62-62-14-34Z"
      />
      <circle class="faint" r="120"/>
    </g>
    children()
  </svg>
}

pub view Sitter(seat: Seat, is_wary: Bool = false, ...g) {
  at = seat_point(seat)

  <g class="sitter" transform="translate({at.x} {at.y})" ...>
    <PortraitShape seat={seat}/>
    <g transform="translate(0 {name_point(seat).y - at.y})">
      <rect
        class="name-tag"
        x={-name_size.x / 2.0}
        y={-name_size.y / 2.0}
        width={name_size.x}
        height={name_size.y}
        rx="12"
      />
      <text y="6">{name_of(seat)}</text>
    </g>
    if is_wary {
      <g class="wary" role="img" aria-label="{name_of(seat)} is wary">
        <rect x="-33" y="-10" width="66" height="20" rx="10"/>
        <Icon name={icons.eye} class="eye" x="-28" y="-8" width="16" height="16"/>
        <text x="9" y="4.5">"wary"</text>
      </g>
    }
  </g>
}

// The card glides across when its holder changes.
pub view HeldCard(animal: Animal, holder: Seat, ...g) {
  at = card_point(holder)

  <g
    class="held"
    style.translate="{at.x}px {at.y}px"
    role="img"
    aria-label="{name_of(holder)}, with {describe(animal)}"
    ...
  >
    <CardShape animal={animal}/>
  </g>
}
