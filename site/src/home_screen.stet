// The first screen, which depends on who is looking.
import icons { Icon }
import locale
import ../../src/fleets { Fleet }
import ../../src/home
import ./fleet_view { FleetView }
import ./layout { Shell }
import ./overview_view { DepotOverview }

view HomeScreen() at "/" in Shell {
  live shown = await Server.home.show()

  match @shown {
    :depot(overview) => <DepotOverview shown={overview}/>
    :customer(fleet) => <OwnFleet fleet={fleet}/>
    :unlinked => <Waiting/>
  }
}

view OwnFleet(fleet: Fleet) {
  <title>"Your vans"</title>
  <hgroup>
    <h1>{fleet.name}</h1>
    <p>"Where your vans are heading, as of {locale.date(fleet.today, :long)}"</p>
  </hgroup>
  <FleetView fleet={fleet}/>
}

view Waiting() {
  <div class="empty">
    <Icon name={icons.hourglass}/>
    <h1>"Nearly there"</h1>
    <p>"Ask the depot to link your account to your business, and your vans will appear here."</p>
  </div>
}
