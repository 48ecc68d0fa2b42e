// The coordinators' storm page. Its script listens to /live/events, and loads /live/table at each
// one.
import markup
import server/http { Anyone, Request, Response, SignedIn }
import server/page
import server/updates
import server/verbs { Verbs }
import ./layout
import ./state { database }
import ./storm

const script: Literal = embed "page/live.js"

pub fn add_routes(edit router: http.Router<Text>) {
  router.read("GET /", show_page)
  router.read("GET /live.js", (_: Anyone) => http.asset("text/javascript", script))
  router.read("GET /live/table", show_table)
  router.stream("GET /live/events", watch)
}

fn show_page(_: SignedIn<Text>, request: Request) -> Response {
  layout.respond(
    200,
    "Rain now",
    """
      <header>
      <h1>Rain now</h1>
      <form method="post" action="/sign-out"><button>Sign out</button></form>
      </header>
      <p>Rain is in millimetres, and times are each station's own.</p>
      <p>A question mark means that some of a figure's time so far wasn't reported or was in an outage,
      so the figure may be wrong. A logger that has reported to within the last 30 minutes is taken to
      be up to date.</p>
      <p id="offline" role="alert" hidden>The connection is lost, so this may be out of date.</p>
      <div id="storm">{current_table(request)}</div>
      <h2>Download totals</h2>
      <form action="/exports/daily.csv">
      <label>First day <input type="date" name="from" required></label>
      <label>Last day <input type="date" name="to" required></label>
      <label>Station code <input name="station" placeholder="all stations"></label>
      <button>Daily CSV</button>
      <button formaction="/exports/hourly.csv">Hourly CSV</button>
      </form>
      <script type="module" src="/live.js"></script>
      """,
  )
}

fn show_table(_: SignedIn<Text>, request: Request) -> Response {
  page.html(200, current_table(request))
}

// The table also changes with nothing saved: when an hour ends, a logger falls silent, or an outage
// begins or ends. Finding those moments would take a read of every station, so pages are just told
// twice a minute.
fn watch(caller: SignedIn<Text>, edit out: http.Stream, request: Request) {
  updates.notify_on_change(request, caller.id, edit out, () => {
    some((database.state().revision, Clock.now().round_down(30s)))
  })
}

fn current_table(request: Request) -> Html {
  now = Clock.now()
  database.read(request, state => storm.table_at(state, now))
}
