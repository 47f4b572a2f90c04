// The first screen, which lists the pipes that the user may see.
import ../../src/pipes
import ./layout { Shell }

view HomeScreen() at "/" in Shell {
  live listed = await Server.pipes.list()

  <h1>"Pipes"</h1>
  <ul class="list">
    for pipe in @listed { <li><a href="/pipes/{pipe.id}">{pipe.address}</a></li> }
  </ul>
}
