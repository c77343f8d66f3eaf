// The first screen, which depends on who is looking.
import icons { Icon }
import ../../src/home
import ./layout { Shell }

view HomeScreen() at "/" in Shell {
  live shown = await Server.home.show()

  match @shown {
    :depot => <h1>"Depot"</h1>
    :customer(name) => <h1>{name}</h1>
    :unlinked => <Waiting/>
  }
}

view Waiting() {
  <div class="empty">
    <Icon name={icons.hourglass}/>
    <h1>"Nearly there"</h1>
    <p>"Ask the depot to link your account to your business, and your vans will appear here."</p>
  </div>
}
