// The first screen, which has a card for each work.
import ../../src/works
import ./layout { Shell }

view WorksScreen() at "/" in Shell {
  live listed = await Server.works.list()

  <title>"Returned works"</title>
  <h1>"Returned works"</h1>
  <ul class="list">
    for work in @listed.works { <li><h2>{work.details.title}</h2></li> }
  </ul>
}
