// Coordinators' accounts. Nobody signs up by themselves, so every member is a coordinator. An
// admin is one too, and can add coordinators, and remove them and any earlier admin.
import error
import json { Json }
import markup
import server/account
import server/http { Anyone, NoLimit, Request, Response, SignedIn, Staff }
import server/members
import server/verbs { Verbs }
import ./layout
import ./state { database }

pub fn add_routes(edit router: http.Router<Text>) {
  router.write("POST /logout", log_out)
  router.read("GET /sign-in", (_: Anyone) => sign_in_page(200, ""))
  router.write("POST /sign-out", sign_out)
  router.read("GET /coordinators", list)
  router.write("DELETE /coordinators/:id", remove)

  // These hash a password, so they get a longer time limit.
  router.with(members.slow, group => {
    group.write("POST /login", log_in)
    group.write("POST /sign-in", sign_in)
    group.write("POST /coordinators", add)
    group.write("POST /password", change_password)
  })
}

// A coordinator's role is 0, and the server lets any role from this one up use a `Staff` route.
// Saved admins have it too, so it can't be raised.
pub const lowest_admin_role = 1

// Staff can only remove those with a lower role, so a new admin's is above everyone's. The order of
// ids wouldn't do, since it follows the clock.
pub fn next_admin_role(everyone: [members.Member]) -> Int {
  claim result >= lowest_admin_role and every member in everyone { member.role < result }

  var role = lowest_admin_role
  for member in everyone { role = max(role, member.role + 1) }
  role
}

// server/members limits the attempts itself.
fn log_in(_: Anyone<NoLimit>, request: Request) -> Response {
  members.log_in_by_name(request, database)
}

fn log_out(caller: SignedIn<Text>, request: Request) -> Response {
  members.log_out(request, caller, database)
}

// The same two for a browser, which is sent on to a page.
fn sign_in(_: Anyone<NoLimit>, request: Request) -> Response {
  login = members.login_in(request, "name")
  members.log_in(
    request,
    login,
    database,
    (_, _) => http.redirect("/"),
  ) catch error.Error { status: 401, .. } {
    sign_in_page(401, "<p role='alert'>That name or password is wrong.</p>")
  }
}

fn sign_out(caller: SignedIn<Text>, request: Request) -> Response {
  members.log_out(request, caller, database, http.redirect("/sign-in"))
}

fn sign_in_page(status: u16, problem: Html) -> Response {
  layout.respond(
    status,
    "Sign in",
    """
      <h1>Rain gauge network</h1>
      {problem}
      <form method="post" action="/sign-in">
      <label>Name <input name="name" autocomplete="username" required></label>
      <label>Password <input type="password" name="password" autocomplete="current-password" required></label>
      <button>Sign in</button>
      </form>
      """,
  )
}

data CoordinatorList is Json { coordinators: List<members.Member> }

fn list(_: Staff<Text>) -> CoordinatorList {
  CoordinatorList { coordinators: database.members().list().items }
}

data NewCoordinator is Json { name: Text, password: Text }

fn add(admin: Staff<Text>, request: Request, new: NewCoordinator) -> Response {
  hash = members.hash_password(new.password, database)
  database.write(request, admin, (_, tx) => {
    members.add_account(edit tx, new.name, hash, database).to_member().to_response(201)
  })
}

fn remove(admin: Staff<Text>, request: Request, id: Str) -> Response {
  database.write(request, admin, (_, tx) => {
    members.remove_account(edit tx, id, members.as_staff(admin), database)
    http.empty(204)
  })
}

data PasswordChange is Json { old_password: account.Password, password: account.Password }

fn change_password(caller: SignedIn<Text>, request: Request, change: PasswordChange) -> Response {
  members.new_password(
    request,
    caller,
    change.old_password,
    change.password,
    database,
    (_, member) => member.to_response(),
  )
}
