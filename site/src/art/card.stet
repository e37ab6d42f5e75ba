import ../cast { possessive }
import ../rules/animals { Animal, glamour_stars }
import ../rules/seats { player }
import ./creature { Creature }
import ./star { StarShape }

// Says all that a card shows.
pub fn describe(animal: Animal) -> Text {
  var text =
    "{animal.name} the {animal.species.name}: 2 {animal.gift.label}, 1 {animal.knack.label}"
  if animal.glamour is some(glamour) {
    whose = if glamour.maker == player { "a" } else { possessive(glamour.maker) }
    text.add(", and {whose} glamour of {glamour_stars} {glamour.talent.label}")
  }

  text
}

// A card of 108 by 152, centered on the origin, for use in a larger drawing.
pub view CardShape(animal: Animal) {
  <g class="talent-{animal.gift.name}">
    if animal.glamour is some(glamour) {
      <rect
        class="aura talent-{glamour.talent.name}"
        class.rivals={glamour.maker != player}
        x="-58"
        y="-80"
        width="116"
        height="160"
        rx="12"
      />
    }
    <rect class="stock" x="-54" y="-76" width="108" height="152" rx="9"/>
    <rect class="backdrop" x="-48" y="-70" width="96" height="95" rx="5"/>
    <circle class="halo" cy="-24" r="39"/>
    <path
      class="twinkle"
      d="M-39-66l1.5 4 4 1.5-4 1.5-1.5 4-1.5-4-4-1.5 4-1.5ZM40-63l1 3 3 1-3 1-1 3-1-3-3-1 3-1Z"
    />
    <g transform="translate(-44 -65) scale(0.88)"><Creature animal={animal}/></g>
    <text class="card-name" y="42">{animal.name}</text>
    for at, talent in [animal.gift, animal.gift, animal.knack] key at {
      <g transform="translate({27 * (at - 1)} 59)"><StarShape talent={talent}/></g>
    }
    if animal.glamour is some(glamour) {
      for at in 0..glamour_stars {
        <g transform="translate(42 {30 * at - 62}) scale(1.2)">
          <StarShape
            talent={glamour.talent}
            finish={if glamour.maker == player { :glamour } else { :bait }}
          />
        </g>
      }
    }
  </g>
}

pub view Card(animal: Animal) {
  <svg class="animal-card" viewBox="-55 -77 110 154" role="img" aria-label={describe(animal)}>
    <CardShape animal={animal}/>
  </svg>
}

// Just the animal, for a household's shelf.
pub view Figurine(animal: Animal, ...svg) {
  <svg
    class="figurine"
    viewBox="0 0 100 100"
    role="img"
    aria-label={describe(animal)}
    data-tip={describe(animal)}
    ...
  >
    <Creature animal={animal}/>
  </svg>
}
