// Arrows for where the notebook expects the rivals to point first.
import ../rules/forecast { Outlook, hunches_from }
import ./arrow { Arrow }
import ./geometry { arrow_curve }

pub view Hunches(outlooks: List<Outlook>) {
  live hunches = hunches_from(outlooks)

  for hunch in @hunches {
    <g key={hunch.target} class="guess" opacity={0.55 + 0.0045 * F64(hunch.chance)}>
      <Arrow from={hunch.seat} to={hunch.target} kind={:hunch}/>
    </g>
  }
  for hunch in @hunches {
    // A label stays near its rival, and clear of the others. A loop has it at the far end.
    at = arrow_curve(hunch.seat, hunch.target)
      .point_at(if hunch.seat == hunch.target { 0.42 } else { 0.18 })
    <g class="likelihood" transform="translate({at.x} {at.y})">
      <rect x="-20" y="-10" width="40" height="20" rx="10"/>
      <text y="4.5">"{hunch.chance}%"</text>
    </g>
  }
  <text class="legend" y="256">"Dashes show each rival's likeliest first choice."</text>
}
