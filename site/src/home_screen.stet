// The first screen, where a buyer states this week's request.
import ../../src/requests { OwnWeek }
import ./layout { Shell }
import ./request_form { RequestForm }

view HomeScreen() at "/" in Shell {
  live own_week = await Server.requests.this_week()

  <title>"This week"</title>
  if @own_week is some(week) { <BuyerWeek week={week}/> } else { <Waiting/> }
}

view Waiting() {
  <h1>"You're nearly in"</h1>
  <p class="empty">
    "Tell the factory's planner which distributor you buy for. Its request will then appear here."
  </p>
}

view BuyerWeek(week: OwnWeek) {
  <header>
    <hgroup><h1>"Week {week.number}"</h1><p>{week.distributor}</p></hgroup>
  </header>
  if week.is_retired {
    <p class="alert warning">
      "The factory isn't taking requests from {week.distributor}. Ask its planner if that's a mistake."
    </p>
  } else {
    <RequestForm week={week}/>
  }
}
