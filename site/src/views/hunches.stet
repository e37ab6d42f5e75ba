// Arrows for where the notebook expects the rivals to point first.
import ../cast { Apprentice, name_of }
import ../rules/forecast { Hunch, Outlook, hunches_from }
import ./arrow { Arrow }
import ./geometry { likelihood_joint, likelihood_side, likelihood_size }

pub view Hunches(outlooks: List<Outlook>) {
  live hunches = hunches_from(outlooks)

  for hunch in @hunches {
    <g key={hunch.target} class="guess" opacity={0.55 + 0.0045 * F64(hunch.chance)}>
      <Arrow from={hunch.seat} to={hunch.target} kind={:hunch}/>
    </g>
  }
  for hunch in @hunches { <Likelihood hunch={hunch}/> }
  <text class="legend" y="256">"Dashes: likeliest first choices, with chances."</text>
}

// Any spot on an arrow may be crossed by another, so the percentage is joined to the rival's name.
// It's drawn from the joint, so that it grows away from the name on a phone.
view Likelihood(hunch: Hunch) {
  (joint, side) = (likelihood_joint(hunch.seat), likelihood_side(hunch.seat))
  (width, height) = (likelihood_size.x, likelihood_size.y)
  (x, y) = (side.x * width / 2.0, side.y * height / 2.0)

  <g
    class="likelihood"
    transform="translate({joint.x} {joint.y})"
    style.--hat={Apprentice.all[hunch.seat].hat}
    role="img"
    aria-label="{name_of(hunch.seat)} → {name_of(hunch.target)}, {hunch.chance}% chance"
  >
    <rect x={x - width / 2.0} y={y - height / 2.0} width={width} height={height} rx="8"/>
    <text x={x} y={y + 4.5}>"{hunch.chance}%"</text>
  </g>
}
