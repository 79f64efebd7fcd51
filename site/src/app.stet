import ./rules/game { Table }
import ./screens/announcement { Announcement }
import ./screens/discussion { Discussion }
import ./screens/private_turn { PrivateTurn }
import ./screens/reveal { Reveal }
import ./screens/setup_screen { SetupScreen }
import ./session

view Page() {
  <div class="app dark">
    if session.table is some(table) {
      <GameScreen table={table} key={session.moment}/>
    } else {
      <SetupScreen/>
    }
  </div>
}

view GameScreen(table: Table) {
  if table.narrator.stage is :turn(pass) and session.secret is some(secret) {
    <PrivateTurn table={table} pass={pass} secret={secret}/>
  } else if table.narrator.stage == :discussion {
    <Discussion table={table}/>
  } else if session.night is some(night) {
    <Reveal table={table} night={night}/>
  } else {
    <Announcement table={table}/>
  }
}
