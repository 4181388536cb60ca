import ./chart { Chart }
import ./fleet { Fleet }
import ./game { Game }

view Page() {
  <main class="dark">
    <Chart game={Game()} nails_drawn={0}><g></g></Chart>
    <div class="quarterdeck">
      <h1>"Fleets at the Lodestone"</h1>
      <Fleet game={Game()} side={:saffron} captain="You"/>
      <Fleet game={Game()} side={:pearl} captain="The navigator"/>
    </div>
  </main>
}
