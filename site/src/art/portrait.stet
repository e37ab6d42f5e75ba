import ../cast { Apprentice, Hairstyle }
import ../rules/seats { Seat }

table hair_outline(style: Hairstyle) -> Literal {
  :cropped => "M-21-8Q-26 2-20 8H20Q26 2 21-8Z"
  :bob     => "M-20-8Q-29 10-22 21H22Q29 10 20-8Z"
  :braids  => "M-20-8Q-27 2-23 9Q-29 15-24 20Q-28 27-21 32Q-14 27-17 18H17Q14 27 21 32Q28 27 24 20Q29 15 23 9Q27 2 20-8Z"
  :curls   => "M-20-9A7 7 0 0 0-25 2A6 6 0 0 0-19 12H19A6 6 0 0 0 25 2A7 7 0 0 0 20-9Z"
}

// A medallion of radius 34 round the origin, with a hat that pokes out of the top.
pub view PortraitShape(seat: Seat) {
  who = Apprentice.all[seat]

  <g class="portrait">
    <circle class="medallion" r="34" stroke={who.hat}/>
    <path fill={who.hat} d="M-20 28Q0 10 20 28A34 34 0 0 1-20 28Z"/>
    <path fill={who.hair} d={hair_outline(who.hairstyle)}/>
    <circle fill={who.skin} cy="4" r="18"/>
    <path fill={who.hair} stroke="none" d="M-18-8V3Q-10 1-6-4Q4 1 18 1V-8Z"/>
    <ellipse fill={who.hat} cy="-11" rx="31" ry="6.5"/>
    <path fill={who.hat} d="M-16-13Q-9-42 6-47Q17-47 22-37Q13-40 10-36L16-13Q0-8-16-13Z"/>
    <path class="hatband" d="M-13-17Q0-13 13-17"/>
    <circle class="eye" cx="-7" cy="6" r="1.4"/>
    <circle class="eye" cx="7" cy="6" r="1.4"/>
    <path fill="none" d="M-4 13Q0 17 4 13"/>
  </g>
}
