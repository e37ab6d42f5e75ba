// On a narrow screen, the list and the notebook open under the brush, and not below the bell.
import icons { Icon }
import ./notebook { Notebook }
import ./parchment { Parchment }

table Paper | label: Str      | icon: icons.Drawing {
  list      | "Your list"     | icons.scroll_text
  notebook  | "Your notebook" | icons.notebook_text
}

pub view Consult() {
  var opened: Paper? = none

  <div class="consult">
    <div class="flaps">
      for paper in Paper.all {
        <button
          aria-expanded={@opened == paper}
          on.click={@opened = if @opened == paper { none } else { paper }}
        >
          <Icon name={paper.icon}/>{paper.label}
        </button>
      }
    </div>
    match @opened {
      some(:list) => <Parchment/>
      some(:notebook) => <Notebook/>
      none => {}
    }
  </div>
}
