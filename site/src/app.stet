import ./art/card { Card }
import ./rules/animals { deck }

view Page() {
  <main class="dark row">
    for animal in deck {
      <div style.width="9rem"><Card animal={animal}/></div>
    }
  </main>
}
