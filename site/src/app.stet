import ./rules/ball { Ball }
import ./views/chart { Chart }
import ./views/house { House }

view Page() {
  <div class="page light">
    <header class="masthead">
      <hgroup>
        <h1>"I Believe You Dropped This"</h1>
        <p>"An evening at the Assembly Rooms, Much Ailing"</p>
      </hgroup>
    </header>
    <main>
      <div class="column"><House ball={Ball()}/></div>
      <div class="column"><Chart ball={Ball()}/></div>
    </main>
  </div>
}
