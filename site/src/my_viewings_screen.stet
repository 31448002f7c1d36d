// A custodian's or a researcher's own viewings.
import ../../src/viewings
import ./layout { Shell }
import ./viewing_list { ComingAndPast }

view MyViewingsScreen() at "/viewings" in Shell {
  live mine = await Server.viewings.mine()

  <title>"My viewings"</title>
  <header>
    <hgroup><h1>"My viewings"</h1><p>"All times are Benin City's."</p></hgroup>
    <a class="button primary" href="/">"Choose a work to view"</a>
  </header>
  <ComingAndPast all={@mine} names_work={true}/>
}
