// The coordinators' storm page.
import markup
import server/http { IfSignedIn, Request, Response }
import server/verbs { Verbs }
import ./layout
import ./state { database }
import ./storm

pub fn add_routes(edit router: http.Router<Text>) { router.read("GET /", show_page) }

fn show_page(visitor: IfSignedIn<Text>, request: Request) -> Response {
  if visitor.caller is none { return http.redirect("/sign-in") }
  layout.respond(
    200,
    "Rain now",
    """
      <header>
      <h1>Rain now</h1>
      <form method="post" action="/sign-out"><button>Sign out</button></form>
      </header>
      <p>Rain is in millimetres, and times are each station's own.</p>
      <div id="storm">{current_table(request)}</div>
      <h2>Download totals</h2>
      <form action="/exports/daily.csv">
      <label>First day <input type="date" name="from" required></label>
      <label>Last day <input type="date" name="to" required></label>
      <label>Station code <input name="station" placeholder="all stations"></label>
      <button>Daily CSV</button>
      <button formaction="/exports/hourly.csv">Hourly CSV</button>
      </form>
      """,
  )
}

fn current_table(request: Request) -> Html {
  now = Clock.now()
  database.read(request, state => storm.table_at(state, now))
}
