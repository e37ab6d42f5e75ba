// The player's secret list, with their household, score and place.
import ../art/card { Figurine }
import ../art/star { Star }
import ../rules/animals { Animal }
import ../rules/deal { round_count }
import ../rules/needs { Line, Needs, seal_points, total_stars }
import ../state
import ../story { seal_tip, tell_place_range }

pub view Parchment() {
  (list, housed) = (state.seen.list, state.seen.housed())

  <section class="parchment paper">
    <h2>"Your secret list"</h2>
    for line in Line.all {
      stars = total_stars(housed, list.talent(line))
      <div class="line">
        <h3>{list.talent(line).label}</h3>
        <small>
          "{line.points_per_star.with_noun("point", "points")} a star"
          if state.seen.own_rumor() == list.talent(line) { " " <mark class="rumor">"rumor"</mark> }
        </small>
        <strong>{line.points(stars)}</strong>
        <Progress list={list} line={line} housed={housed}/>
      </div>
    }
    <h2>"Your household"</h2>
    <Shelf housed={housed}/>
    <p class="total">
      "Score "
      <strong>{list.score(housed)}</strong>
      if state.place_range is some(range) {
        " " <span class="place-range">{tell_place_range(range)}</span>
      }
    </p>
  </section>
}

// The stars that one line has and lacks, and then its seal.
pub view Progress(list: Needs, line: Line, housed: List<Animal>) {
  talent = list.talent(line)
  stars = min(total_stars(housed, talent), line.stars)

  <span class="progress" role="img" aria-label="{stars} of {line.stars} {talent.label}">
    for at in 0..line.stars {
      <Star talent={talent} finish={if at < stars { :solid } else { :missing }}/>
    }
    <span class="seal" class.earned={stars == line.stars} data-tip={seal_tip}>
      "+{seal_points}"
    </span>
  </span>
}

pub view Shelf(housed: List<Animal>) {
  <span class="shelf">
    for animal in housed { <Figurine animal={animal} tabindex="0"/> }
    for _ in housed.size..round_count { <span class="vacancy"></span> }
  </span>
}
