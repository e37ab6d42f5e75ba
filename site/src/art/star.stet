import icons { Icon }
import ../rules/animals { Talent }

const outline = "M0-12 3.7-8.9 8.5-8.5 8.9-3.7 12 0 8.9 3.7 8.5 8.5 3.7 8.9 0 12-3.7 8.9-8.5 8.5-8.9 3.7-12 0-8.9-3.7-8.5-8.5-3.7-8.9Z"

// A star is one that an animal has, one that the player's glamour or a rival's lends it, or one
// that a list still lacks.
pub type Finish = solid | glamour | bait | missing

table emblem(talent: Talent) -> icons.Drawing {
  :fire  => icons.flame
  :tide  => icons.droplet
  :herb  => icons.leaf
  :moon  => icons.moon
  :storm => icons.zap
  :song  => icons.music
}

// One star of a talent, 24 wide and centered on the origin, for use in a larger drawing.
pub view StarShape(talent: Talent, finish: Finish = :solid) {
  <g class="star {finish.name} talent-{talent.name}">
    <path class="outline" d={outline}/>
    <g transform="translate(-6.5 -6.5)">
      <Icon name={emblem(talent)} class="emblem" width="13" height="13"/>
    </g>
  </g>
}

// The same star, to stand in a line of text.
pub view Star(talent: Talent, finish: Finish = :solid) {
  <svg class="inline-star" viewBox="-13 -13 26 26" aria-hidden="true">
    <StarShape talent={talent} finish={finish}/>
  </svg>
}
