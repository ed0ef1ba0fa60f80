import ./rules/fixtures { Fixture }
import ./rules/team { Team }
import ./street/road { Road }
import ./street/terrace { Terrace }

view Page() {
  <main class="light">
    <h1>"Car Coming Through"</h1>
    <Terrace/>
    <Road team={Team(Fixture.heart.kick_off())}/>
  </main>
}
