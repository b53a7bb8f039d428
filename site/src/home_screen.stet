// The first screen, where a buyer states this week's request. A planner is sent on to the plan.
import icons { Icon }
import router
import ../../src/account
import ../../src/requests { OwnWeek }
import ./allotment_card { AllotmentCard }
import ./layout { Shell }
import ./request_form { RequestForm }
import ./words { ClosingDay }

view HomeScreen() at "/" in Shell {
  live me = await Server.account.profile()
  live own_week = await Server.requests.this_week()

  <title>"This week"</title>
  if @own_week is some(week) {
    <BuyerWeek week={week}/>
  } else if @me.role is :buyer {
    <Waiting/>
  } else {
    <GoToPlan/>
  }
}

view GoToPlan() {
  task redirect { router.replace("/plan") }

  <a href="/plan">"Go to this week's plan"</a>
}

view Waiting() {
  <h1>"You're nearly in"</h1>
  <p class="empty">
    "Tell the factory's planner which distributor you buy for. Its request will then appear here."
  </p>
}

view BuyerWeek(week: OwnWeek) {
  <header>
    <hgroup>
      <h1>"Week {week.number}"</h1>
      <p>{week.distributor} <ClosingDay day={week.closes_on}/></p>
    </hgroup>
  </header>
  if not week.notice.is_blank() {
    <p class="alert notice"><Icon name={icons.megaphone}/>{week.notice}</p>
  }
  if week.is_retired {
    <p class="alert warning">
      "The factory isn't taking requests from {week.distributor}. Ask its planner if that's a mistake."
    </p>
  } else {
    <div class="columns buyer-week">
      if week.products.is_empty() {
        <p class="empty">"The factory offers {week.distributor} no product at present."</p>
      } else {
        <RequestForm week={week}/>
      }
      <AllotmentCard received={week.last_week}/>
    </div>
  }
}
