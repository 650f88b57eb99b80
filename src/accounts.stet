// Signing up, logging in and leaving, and who the manager is.
import settings
import server/account
import server/http { Anyone, NoLimit, Request, Response, SignedIn }
import server/members { Member }
import server/rules
import server/saved_state { Tx }
import server/verbs { Verbs }
import ./state { database, manager_role, State }

pub fn add_routes(edit router: http.Router<Text>) {
  router.write("POST /logout", log_out)

  // These hash a password, so they get a longer time limit.
  router.with(members.slow, group => {
    group.write("POST /join", join)
    group.write("POST /login", log_in)
    group.write("DELETE /me", leave)
  })

  members.on_removed(edit router, database, State.remove_member)
}

// server/members limits the rate of these two itself.
fn join(_: Anyone<NoLimit>, request: Request) -> Response {
  members.sign_up_by_name(request, database)
}

fn log_in(_: Anyone<NoLimit>, request: Request) -> Response {
  members.log_in_by_name(request, database)
}

fn log_out(caller: SignedIn<Text>, request: Request) -> Response {
  members.log_out(request, caller, database)
}

// Ten minutes after logging in, a member has to send their password to do this.
fn leave(caller: SignedIn<Text>, request: Request) -> Response {
  password = account.password_if_sent(request)
  members.delete_account(request, caller, password, database, password_grace: 600s)
}

// If MANAGER_NAME adds a manager, or is already a manager's, she becomes the only one.
pub fn appoint_manager() {
  earlier = database.members().list().items.filter(member => member.role >= manager_role)

  // A new manager replaces them in the change that adds her, so a crash can't leave both.
  members.add_admin_from_env_with(
    "MANAGER_NAME",
    "MANAGER_PASSWORD",
    database,
    manager_role,
    (draft, _) => demote(edit draft.tx, earlier),
  )

  // Older builds left several managers.
  name = settings.text("MANAGER_NAME") else return
  named = database.members().by_name(name) else return
  others = earlier.filter(member => member.id != named.id)
  if earlier.has(named) and not others.is_empty() {
    database.change(rules.no_caller(), (_, tx) => demote(edit tx, others))
  }
}

// Each stays a shopper. A role is read at every request, so this covers her old tokens too.
fn demote(edit tx: Tx, managers: [Member]) {
  tx.allow_when_full()
  for manager in managers {
    members.set_role(edit tx, manager.id, 0, members.allowed_by_app(), database)
  }
}
