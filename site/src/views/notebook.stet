// The player's notebook, with each rival's household and what they seem to lack.
import icons { Icon }
import extra/data_table
import ../art/star { Star }
import ../rules/animals { Talent }
import ../rules/notebook { Notes }
import ../rules/seats { rival_seats }
import ../state
import ./parchment { Shelf }
import ./seat_row { SeatRow }

pub view Notebook() {
  live columns = [data_table.column("name", "Rival", sortable: false)] + Talent.all.map(
    talent => data_table.column(talent.name, talent.label, sortable: false, has_data: false)
  )
  live table = data_table.table(rival_seats.map(seat => SeatRow(seat)), row => row.name, @columns)

  <section class="notebook">
    <h2>"Your notebook"</h2>
    <p>
      "The chance that each rival still lacks a talent, "
      match state.seen.level {
        :novice => "from one rumor apiece and from where they've pointed."
        :master => "from one rumor apiece, their grooming and pointing."
      }
    </p>
    <data_table.Table table={@table} label="What your rivals lack" cards={false} class="ledger">
      view header(_, column) {
        <th scope="col">
          if Talent.from_name(column.field) is some(talent) { <Star talent={talent}/> }
          <div>{column.label}</div>
        </th>
      }
      view cell(row, field) {
        notes = state.notes_on(row.seat)
        if Talent.from_name(field) is some(talent) {
          <div class="entry">
            // The mark comes first, or the cell could read "no rumor".
            if state.seen.rumors[row.seat] == talent { <mark class="rumor">"rumor"</mark> " " }
            <Chance notes={notes} talent={talent}/>
          </div>
        } else {
          <div class="rival">
            <b>{row.name}</b>
            if notes.is_wary {
              " " <span class="wary"><Icon name={icons.eye}/>"wary"</span>
            }
            <Shelf housed={notes.animals}/>
          </div>
        }
      }
    </data_table.Table>
  </section>
}

view Chance(notes: Notes, talent: Talent) {
  chance = notes.chance_of_lacking(talent)

  <span
    class="chance talent-{talent.name}"
    class.certain={chance == 100}
    class.ruled-out={chance == 0}
    style.--strength="{chance / 2}%"
  >
    match chance {
      0 => "no"
      100 => "yes"
      else => "{chance}%"
    }
  </span>
}
