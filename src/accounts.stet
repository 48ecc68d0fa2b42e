// Coordinators' accounts. Nobody signs up by themselves, so every member is a coordinator.
import error
import markup
import server/http { Anyone, NoLimit, Request, Response, SignedIn }
import server/members
import server/verbs { Verbs }
import ./layout
import ./state { database }

pub fn add_routes(edit router: http.Router<Text>) {
  router.write("POST /logout", log_out)
  router.read("GET /sign-in", (_: Anyone) => sign_in_page(200, ""))
  router.write("POST /sign-out", sign_out)

  // These hash a password, so they get a longer time limit.
  router.with(members.slow, group => {
    group.write("POST /login", log_in)
    group.write("POST /sign-in", sign_in)
  })
}

// server/members limits the attempts itself.
fn log_in(_: Anyone<NoLimit>, request: Request) -> Response {
  members.log_in_by_name(request, database)
}

fn log_out(caller: SignedIn<Text>, request: Request) -> Response {
  members.log_out(request, caller, database)
}

// The same two for a browser, which is sent on to a page.
fn sign_in(_: Anyone<NoLimit>, request: Request) -> Response {
  login = members.login_in(request, "name")
  members.log_in(
    request,
    login,
    database,
    (_, _) => http.redirect("/"),
  ) catch error.Error { status: 401, .. } {
    sign_in_page(401, "<p role='alert'>That name or password is wrong.</p>")
  }
}

fn sign_out(caller: SignedIn<Text>, request: Request) -> Response {
  members.log_out(request, caller, database, http.redirect("/sign-in"))
}

fn sign_in_page(status: u16, problem: Html) -> Response {
  layout.respond(
    status,
    "Sign in",
    """
      <h1>Rain gauge network</h1>
      {problem}
      <form method="post" action="/sign-in">
      <label>Name <input name="name" autocomplete="username" required></label>
      <label>Password <input type="password" name="password" autocomplete="current-password" required></label>
      <button>Sign in</button>
      </form>
      """,
  )
}
