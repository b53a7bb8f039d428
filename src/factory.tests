// Every step that scenes share. One that names no product is for the first.
// A step such as `retiring` returns its call unsent, for a scene to send later or as someone else.
//
// `Server.FILE.NAME(…)` makes the call that the page would. A client's `send` sends it and returns
// the result, or fails as it would on the page. `post_call` returns the whole reply.
import calls { Edit, Seen }
import csv
import test_tabs { BrowserTab, css }
import server/scenarios {
  Checkpoint, Reply, TestClient, anonymous, as_user, becomes_true, checkpoint, last_as_reply,
}
import ../share/rationing { Cases }
import ../share/sheet { Line, Request }
import ./account
import ./distributors
import ./main
import ./overview
import ./people
import ./plans { Details, Minimum, OpenWeek }
import ./products
import ./repeating
import ./requests { Item, OwnProduct, OwnWeek }
import ./reset
import ./roles { Role }
import ./state { Name, Offer, first_product_id }
import ./weeks

// Runs a scene against the real main, on a simulated network, disk and clock.
pub fn play(scene: fn()) {
  settings: [Str] = [
    "ADMIN_EMAIL=admin@example.com",
    "ADMIN_PASSWORD=a-password",
    "SMTP={scenarios.mail_relay_address("smtp")}",
    "MAIL_FROM=app@example.com",
    "SITE_URL=https://app.example",
  ]

  scenarios.run(main.main, settings: settings, scene)
}

// ## Accounts

pub fn joined(name: Str) -> TestClient {
  since = checkpoint()
  _ = post_join(name, none)
  as_user(name).with_login(post_join(name, mailed_code(name, since)))
}

pub fn post_join(name: Str, code: Text?) -> Reply {
  anonymous().post_call(Server.account.join(name, "{name}@example.com", "a-password", code))
}

// Returns the code in the newest mail to them, which starts with that or with a link that ends in
// it.
pub fn mailed_code(name: Str, since: Checkpoint) -> Text {
  code_mailed_to("{name.lower_ascii()}@example.com", since)
}

pub fn code_mailed_to(email: Str, since: Checkpoint) -> Text {
  to_them: Text = "MAIL {email}"
  expect becomes_true(20s, () => not since.outgoing_calls(to_them).is_empty())
  line = copy last_as_reply(since.outgoing_calls(to_them)).body.lines()[0]
  Text(line.cut('#').1 else line)
}

// The settings in `play` add an admin, who is `signed_in("admin")`.
pub fn signed_in(name: Str) -> TestClient {
  signing_in = Server.account.sign_in("{name}@example.com", "a-password")
  as_user(name).with_login(anonymous().post_call(signing_in))
}

// Returns someone whom the admin has invited, and their account's id.
pub fn invited(name: Str, role: Role = :buyer, distributor_id: Text? = none) -> (TestClient, Text) {
  (admin, since) = (signed_in("admin"), checkpoint())
  admin.send(Server.people.invite(name, "{name}@example.com", role, distributor_id))
  anonymous().send(Server.reset.set_password(mailed_code(name, since), "a-password"))
  (signed_in(name), id_of(admin, name))
}

pub fn id_of(staff: TestClient, name: Str) -> Text {
  everyone = staff.send(Server.people.list())
  copy (everyone.first_where(it => it.email == "{name}@example.com") else panic("not listed")).id
}

pub fn sign_in_by_form(tab: BrowserTab, name: Str, password: Str) {
  tab.type("Email", "{name}@example.com")
  tab.type("Password", password)
  tab.click("Sign in")
}

// ## Distributors and their orders

// A distributor, and one of its buyers.
pub data Firm { id: Text, buyer: TestClient }

pub fn add_distributor(name: Str) -> Text { signed_in("admin").send(Server.distributors.add(name)) }

pub fn add_firm(name: Str, buyer: Str) -> Firm {
  id = add_distributor(name)
  Firm { id, buyer: invited(buyer, distributor_id: id).0 }
}

pub fn add_three_firms() -> List<Firm> {
  [add_firm("Alder", "ann"), add_firm("Birch", "bo"), add_firm("Cedar", "cy")]
}

// Alder and Birch have minimums of 60 and 30, Cedar has none, and each asks for 500 of 120 cases.
pub fn three_firms() -> List<Firm> {
  firms = add_three_firms()
  for firm in firms { firm.ask(500) }
  set_plan(120, [(firms[0].id, 60), (firms[1].id, 30)])
  firms
}

pub fn set_retired(distributor_id: Str, is_retired: Bool) {
  signed_in("admin").send(retiring(distributor_id, is_retired))
}

pub fn retiring(distributor_id: Str, is_retired: Bool = true) -> calls.ExportCall<()> {
  Server.distributors.set_retired(distributor_id, is_retired)
}

pub fn Firm.week(self) -> OwnWeek {
  @buyer.send(Server.requests.this_week()) else panic("they buy for a distributor")
}

pub fn Firm.product(self, id: Str = first_product_id) -> OwnProduct {
  @week().products.first_where(it => it.id == id) else panic("it's on their form")
}

// Its line in the week that has just closed.
pub fn Firm.last_line(self, product: Str = first_product_id) -> Line? {
  @week().last_week.first_where(it => it.product_id == product)?.allotment.line
}

pub fn Firm.allotted(self, product: Str = first_product_id) -> Int {
  @last_line(product)?.allotted else panic("it took part")
}

// Asks for new cases, and keeps all the carried ones unless `keeping` says otherwise.
pub fn Firm.ask(self, new_cases: Cases, keeping: Cases? = none, product: Str = first_product_id) {
  _ = @buyer.send(@asking(new_cases, keeping, product))
}

pub fn Firm.asking(
  self,
  new_cases: Cases,
  keeping: Cases? = none,
  product: Str = first_product_id,
) -> calls.ExportCall<List<Item>> {
  week = @week()
  entry = week.products.first_where(it => it.id == product)?.entry
  was = Item {
    product_id: product,
    request: entry?.stated() else Request { new_cases: 0, kept_cases: 0 },
  }

  now = item(product, new_cases, keeping else entry?.carried else 0)
  Server.requests.save(@id, week.number, Edit<List<Item>>.of([was], [now]))
}

pub fn item(product_id: Str, new_cases: Cases, kept_cases: Cases = 0) -> Item {
  Item { product_id, request: Request { new_cases, kept_cases } }
}

// ## Products

pub fn add_product(name: Str, offer: Offer = :everyone) -> Text {
  signed_in("admin").send(Server.products.add(name, offer))
}

// Adds products from Mix 11 on, until there are this many. Returns their ids, with the first's.
pub fn have_products(count: Int) -> List<Text> {
  [Text(first_product_id)] + List.filled_by(count - 1, i => add_product("Mix {11 + i}"))
}

pub fn rename_product(product: Str, was: Str, now: Str) {
  _ = signed_in("admin").send(Server.products.rename(product, Edit<Name>.of(was, now)))
}

pub fn set_offer(product: Str, offer: Offer) {
  _ = signed_in("admin").send(offering(product, offer))
}

pub fn offering(product: Str, offer: Offer) -> calls.ExportCall<Offer> {
  listed = signed_in("admin").send(Server.products.list())
  was = listed.first_where(it => it.id == product)?.offer else panic("it's listed")
  Server.products.set_offer(product, Edit.of(was, offer))
}

pub fn set_discontinued(product: Str, is_discontinued: Bool) {
  signed_in("admin").send(Server.products.set_discontinued(product, is_discontinued))
}

// Renames the first product Flour, and adds Oats. Returns their ids.
pub fn flour_and_oats() -> (Text, Text) {
  rename_product(first_product_id, "Product 1", "Flour")
  (Text(first_product_id), add_product("Oats"))
}

// A week that's ready to close, with Flour as in `three_firms`, and Oats with an output of 0.
pub fn an_open_week_of_two_products() -> (List<Firm>, Text, Text) {
  (firms, (flour, oats)) = (three_firms(), flour_and_oats())
  set_plan(0, product: oats)
  (firms, flour, oats)
}

// Closes a week in which Flour is as in `three_firms`, and they ask for 10, 20 and 30 of 100 Oats.
pub fn a_week_of_two_products() -> (List<Firm>, Text, Text) {
  (firms, (flour, oats)) = (three_firms(), flour_and_oats())
  for i, firm in firms { firm.ask(10 * (i + 1), product: oats) }
  set_plan(100, product: oats)
  close_week()
  (firms, flour, oats)
}

// ## Plans and closings

pub fn open_week(product: Str = first_product_id) -> OpenWeek {
  signed_in("admin").send(Server.plans.this_week(product))
}

// Enters a product's output, and its standing minimums and cuts by distributor id.
pub fn set_plan(
  supply: Cases,
  minimums: [(Text, Cases)] = [],
  cuts: [(Text, Cases)] = [],
  product: Str = first_product_id,
) {
  _ = signed_in("admin").send(planning(supply, minimums, cuts, product))
}

pub fn planning(
  supply: Cases,
  minimums: [(Text, Cases)] = [],
  cuts: [(Text, Cases)] = [],
  product: Str = first_product_id,
) -> calls.ExportCall<Details> {
  rows = Set.of((minimums + cuts).map(it => it.0)).into_list().map(id => Minimum {
    distributor_id: id,
    standing: minimums.first_where(it => it.0 == id)?.1,
    cut: cuts.first_where(it => it.0 == id)?.1,
  })

  amending_plan(product, plan => plan = Details { supply, minimums: rows })
}

// Changes part of a product's saved plan, and leaves the rest as it is.
pub fn amend_plan(product: Str, make_edit: fn(edit Details)) {
  _ = signed_in("admin").send(amending_plan(product, make_edit))
}

pub fn amending_plan(product: Str, make_edit: fn(edit Details)) -> calls.ExportCall<Details> {
  week = open_week(product)
  var typed = copy week.plan
  make_edit(edit typed)
  Server.plans.save(week.number, product, Edit.of(week.plan, typed))
}

// Returns how many outputs were copied.
pub fn press_repeat() -> Int {
  planner = signed_in("admin")
  planner.send(Server.repeating.repeat_outputs(planner.send(Server.overview.this_week()).number))
}

pub fn close_week() { signed_in("admin").send(closing()) }

pub fn closing() -> calls.ExportCall<()> {
  Server.weeks.close(Seen.of(signed_in("admin").send(Server.overview.this_week()).decision))
}

// A closed week's spreadsheet, without its headings.
pub fn spreadsheet_rows(week: Int) -> List<Text> {
  file = signed_in("admin").get("/weeks/{week}/allotments.csv").body
  csv.rows(file, ',')[1..].map(row => row.join(","))
}

// ## Using a page

// What a field for a number of cases may be given.
pub table Typing | text: Str? {
  untouched      | none
  blank          | ""
  spaces         | "  "
  zero           | "0"
  ten            | "10"
  twenty         | "20"
  padded         | " 45 "
  seventy        | "70"
  hundred        | "100"
  carried        | "430"  // as Alder does after a week of `three_firms`
  with_comma     | "1,000"
  with_letter    | "6o"
  negative       | "-5"
  fraction       | "2.5"
  beyond_limit   | "1000000001"
}

pub fn type_cases(tab: BrowserTab, field: Str, typing: Typing) {
  if typing.text is some(text) { tab.type(field, text) }
}

// A press is `stopped` if it only points out a colleague's change. It's never sent then.
pub type Press = saved | stopped | refused(Text)

// Presses Save plan or Save request, and returns what the page says came of it.
pub fn press_save(tab: BrowserTab, button: Str) -> Press {
  earlier_saves = tab.count(css(".toast"), showing: "is saved.")
  tab.click(button)
  if tab.count(css(".toast"), showing: "is saved.") > earlier_saves { return :saved }
  reason = tab.texts(css(".form-error, .field-error")).join(" ")
  if reason.contains("this has changed since you opened it") { :stopped } else { :refused(reason) }
}

// For a form that a colleague's change has reached while it was being typed in.
pub fn save_at_second_press(tab: BrowserTab, button: Str) {
  expect press_save(tab, button) == :stopped
  expect press_save(tab, button) == :saved
}

// ## Reading a page

// Each row of the screen's table, as its cells that aren't blank.
pub fn rows(tab: BrowserTab) -> List<Text> {
  width = tab.count(css("thead th"))
  cells = tab.texts(css("tbody tr:has(td + td) > *"))
  cells.chunks(width).map(row => row.filter(cell => not cell.is_blank()).join(" | "))
}

// The Distributor column of a planner's table.
pub fn shown_names(tab: BrowserTab) -> List<Text> { tab.texts(css(".two-lines > span")) }

// The Allotted column of a planner's table.
pub fn allotments(tab: BrowserTab) -> List<Text> { tab.texts(css("td strong")) }

// The large figures at the top of a screen.
pub fn figures(tab: BrowserTab) -> List<Text> { tab.texts(css(".stats dd")) }

// The widths of the parts of each need's bar, in percent.
pub fn bar_widths(tab: BrowserTab, bar: Str) -> List<Text> {
  ["from-minimum", "from-even-share", "unmet"].map(
    part => tab.attribute(css("{bar} .need-bar .{part}"), "style") else ""
  )
}
