// The first screen, which lists the pipes that the user may see.
import ../../src/pipes
import ./layout { Shell }
import ../../src/account

view HomeScreen() at "/" in Shell {
  live me = await Server.account.me()
  live listed = await Server.pipes.list()

  <header>
    <h1>"Pipes"</h1>
    if @me.is_crew { <a class="button primary" href="/new-pipe">"Add a pipe"</a> }
  </header>
  <ul class="list">
    for pipe in @listed { <li><a href="/pipes/{pipe.id}">{pipe.address}</a></li> }
  </ul>
}
