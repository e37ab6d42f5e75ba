import ../cast { Apprentice, name_of }
import ../rules/seats { Seat }
import ./geometry { arrow_curve }

// A hunch is only guessed at, a wish is really pointed, and a ring's arrow makes a trade.
pub type Kind = hunch | wish | ring

pub view Arrow(from: Seat, to: Seat, kind: Kind) {
  curve = arrow_curve(from, to)

  <g
    class="arrow {kind.name}"
    style.--hat={Apprentice.all[from].hat}
    role="img"
    aria-label="{name_of(from)} → {name_of(to)}"
  >
    <path
      class="shaft"
      pathLength={if kind == :hunch { none } else { some(1) }}
      d="M{curve.start.x} {curve.start.y} C{curve.leaving.x} {curve.leaving.y} {curve.arriving.x} {curve.arriving.y} {curve.end.x} {curve.end.y}"
    />
    <path
      class="head"
      d="M-4-7 9 0-4 7Z"
      transform="translate({curve.end.x} {curve.end.y}) rotate({curve.heading()})"
    />
  </g>
}
