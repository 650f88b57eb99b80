// Who is the manager, after the shop has been started under one name and another.
import server/scenarios { TestClient, anonymous, fill_in_path, kill, served_routes, start }
import ./upgrade_two_managers { with_two_managers }
import ./scenes {
  add, cancel, give_goodwill, in_taxed_pottery, last_refund, log_in, move_to, order_mugs,
  place_small_order, sign_up, start_as, stock_of,
}

with scenarios

test "a replaced manager is refused, by her old token and her old password, for good" {
  in_taxed_pottery((manager, ann) => {
    path = place_small_order(ann)
    for name in ["boss", "manager", "ann", ""] {
      start_as(name)
      expect log_in("boss").get("/manage/orders").int_at("items.size") == 1
      expect give_goodwill(manager, path, 500).status() == 403
      expect log_in("manager").get("/manage/orders").status() == 403
      expect ann.get("/manage/orders").status() == 403
      expect ann.get(path).int_at("refunds.size") == 0
    }
  })
}

test "a replaced manager can't see an order by repeating a request" {
  in_taxed_pottery((manager, ann) => {
    (path, keyed) = (place_small_order(ann), manager.with_header("idempotency-key", "sorry"))
    expect give_goodwill(keyed, path, 500).status() == 200
    start_as("boss")
    expect give_goodwill(keyed, path, 500).status() == 403
  })
}

test "a replaced manager keeps her checkout, and cancels her own order as a shopper" {
  in_taxed_pottery((manager, _) => {
    _ = move_to(manager, "GB", "N1 9GU")
    path = order_mugs(manager, 3)
    expect manager.get(path).int_at("charge.cents") == 4680
    checkout = add(manager, "book", 1)

    start_as("boss")
    expect manager.get("/checkout").body == checkout.body
    expect manager.get("/manage{path}").status() == 403
    expect last_refund(cancel(manager, path)) == (4680, 780)
    expect stock_of(log_in("boss"), "mug", "north") == 3
  })
}

test "a shopper's name that the shop was started with adds no manager, even once she has left" {
  in_taxed_pottery((manager, ann) => {
    start_as("ann")
    expect ann.delete("/me").status() == 204
    start_as("ann")
    expect anonymous().post("/login", "name=ann&password=ann+password", :form).status() == 401
    expect manager.get("/manage/orders").status() == 200
  })
}

table Person | login: Str {
  manager    | "manager"
  boss       | "boss"
  ann        | "ann"
  eve        | "eve"
  flo        | "flo@example.com"
}

type Start = plainly | in_capitals | with_no_password
type Move = start_as(Person, Start) | start_unnamed | join(Person) | leave(Person)

type Staff {
  tokens: Map<Person, TestClient>,  // Each member's first.
  managers: List<Person>,
  used_up: Set<Person>,  // Those who have been members after a start with their name.
}

fn Staff.play(edit self, move: Move) {
  match move {
    :start_as(person, how) => {
      name = if how is :in_capitals { person.login.upper_ascii() } else { copy person.login }
      password: Text = if how is :with_no_password { "" } else { "{person.login} password" }
      start(["MANAGER_NAME={name}", "MANAGER_PASSWORD={password}"])

      is_new = not (@tokens.has(person) or @used_up.has(person) or password.is_empty())
      if is_new { @tokens[person] = log_in(person.login) }
      if @tokens.has(person) { @used_up.add(person) }
      if is_new or @managers.has(person) { @managers = [person] }
    }
    :start_unnamed => {
      kill()
      start_as("")
    }
    :join(person) => if not @tokens.has(person) { @tokens[person] = sign_up(person.login) }
    :leave(person) => if @tokens.swap_remove(person) is some(member) {
      expect member.delete("/me").status() == 204
      @managers.retain(each => each != person)
    }
  }

  for person, first in @tokens {
    for member in [first, log_in(person.login)] {
      if @managers.has(person) {
        expect member.get("/manage/orders").status() == 200
      } else {
        expect_only_shopper(member)
      }
    }
  }
}

// This finds every route under /manage by itself.
fn expect_only_shopper(member: TestClient) {
  expect member.get("/orders").status() == 200
  for (method, pattern) in served_routes().filter(route => route.1.starts_with("/manage")) {
    for path in fill_in_path(pattern, ["x"]) {
      expect member.call(method, path, "").status() == 403
    }
  }
}

// Plays the moves in a shop that has two managers, and then tries every name again.
fn play_all(moves: [Move]) {
  with_two_managers(() => {
    managers: List<Person> = [:manager, :boss]
    tokens = Map.of(managers + [:ann], person => (person, log_in(person.login)))
    var staff = Staff { tokens, managers, used_up: Set.of(managers) }
    for move in moves { staff.play(move) }
    for person in Person.all { staff.play(:start_as(person, :plainly)) }
  })
}

test "after any kind of start, only the manager that it leaves may use a /manage route" {
  set_time_limit(5m)
  play_all([:start_as(each(Person.all), each(Start.all))])
}

type Moves = List<Move> where it.size <= 5

test "only the last manager that the shop was started as may use any /manage route" (moves: Moves) {
  set_time_limit(5m)
  play_all(moves)
}
