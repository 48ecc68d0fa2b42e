import server/scenarios { Reply, anonymous }
import ./network { add_station, log_in, with_server }

test "a refused download is a page for a browser, JSON for a program, and sign-in for a stranger"
    with scenarios {
  with_server(() => {
    admin = log_in("admin")
    backwards = "/exports/hourly.csv?from=2026-10-26&to=2026-10-25"
    page = admin.with_header("accept", "text/html").get(backwards)
    expect page.status() == 400 and page.contains("The last day is before the first.")
    expect page.header("content-type").starts_with("text/html")
    expect page.body.contains(`<a href="/">`)
    expect admin.get(backwards).body
      == `{"error":"bad_request","message":"to: is before from","field":"to"}`
    signed_out = anonymous().with_header("accept", "text/html").get(backwards)
    expect signed_out.status() == 303 and signed_out.header("location") == "/sign-in"
  })
}

const browsers_accept = "text/html,application/xhtml+xml,application/xml;q=0.9,*/*;q=0.8"

fn reason_on(page: Reply) -> Text {
  (page.body.cut_text(`<p role="alert">`).1 else panic("it has no reason")).cut_text("</p>").0
}

fn is_plain_sentence(text: Str) -> Bool {
  text.get(0) is some('A'..='Z') and text.ends_with(".") and text.find_in(symbols) is none
}

const symbols = ascii_set(`{}_:/"<`)

// Each kind of thing that the form's fields, or an old link, could hold.
fn every_download() -> List<Text> {
  var paths = List<Text>()
  for sheet in ["daily", "hourly"] {
    for from in ["", "from=&", "from=2026-02-30&", "from=1900-01-01&", "from=2027-03-01&"] {
      for to in ["", "to=%3Cb%3E&", "to=2011-12-02&", "to=9999-12-31&"] {
        for station in ["", "apia", "kew", "Apia", "%ff"] {
          paths.push("/exports/{sheet}.csv?{from}{to}station={station}")
        }
      }
    }
  }

  paths
}

test "whatever a browser asks for, it gets a program's sheet, or its status with a plain reason"
    with scenarios {
  set_time_limit(120s)
  with_server(() => {
    program = log_in("admin")
    browser = program.with_header("accept", browsers_accept)
    stranger = anonymous().with_header("accept", browsers_accept)
    for code in ["apia", "apia-2"] {
      _ = add_station(program, code, "Pacific/Apia", first_date: "2011-12-01")
    }

    var codes = Set<Text>()
    for path in every_download() {
      (plain, shown, sent_away) = (program.get(path), browser.get(path), stranger.get(path))
      expect shown.status() == plain.status()
      if plain.status() == 200 {
        expect shown.header("content-type").starts_with("text/csv") and shown.body == plain.body
      } else {
        codes.add(plain.text_at("error"))
        expect shown.header("content-type").starts_with("text/html")
        expect is_plain_sentence(reason_on(shown)) and shown.body.contains(`<a href="/">`)
      }

      expect sent_away.status() == 303 and sent_away.header("location") == "/sign-in"
    }

    expect codes.keys().sorted() == ["bad_request", "irregular_day", "not_found", "too_many_rows"]
  })
}

test "each refusal gives its own reason" with scenarios {
  with_server(() => {
    browser = log_in("admin").with_header("accept", browsers_accept)
    for code in ["apia", "apia-2"] {
      _ = add_station(browser, code, "Pacific/Apia", first_date: "2011-12-01")
    }

    reasons = [
      ("from=&to=2026-01-01", "The first day has to be one date"),
      ("from=2026-01-01&to=2026-02-30", "The last day has to be one date"),
      ("from=2026-01-01&to=2026-01-01&station=Apia", "lower-case letters"),
      ("from=2026-01-01&to=2026-01-01&station=kew", "no station with that code"),
      ("from=2011-12-01&to=2027-01-01", "ask for at most 10,000 days"),
      ("from=2011-12-01&to=2012-01-01", "The day 2011-12-30 at apia doesn't last"),
    ]
    for (query, reason) in reasons {
      expect browser.get("/exports/hourly.csv?{query}").contains(reason)
    }
  })
}

expect reason_for(error.unavailable("the disk is slow"))
  == "The server couldn't make it just now, so try again later, or ask for fewer days."

test "a caller that doesn't name HTML gets JSON, as does any other route's" with scenarios {
  with_server(() => {
    admin = log_in("admin")
    backwards = "/exports/daily.csv?from=2026-10-26&to=2026-10-25"
    for accept in ["*/*", "text/csv", "text/*", "application/json", "text/html;q=0, */*", ";;"] {
      expect admin.with_header("accept", accept).get(backwards).text_at("field") == "to"
      expect anonymous().with_header("accept", accept).get(backwards).status() == 401
    }

    browser = admin.with_header("accept", browsers_accept)
    expect browser.get("/stations/kew/days/2026-10-25").text_at("error") == "not_found"
    expect anonymous().with_header("accept", browsers_accept).get("/live/table").status() == 401
  })
}
