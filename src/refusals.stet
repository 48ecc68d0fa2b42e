// How a failure is sent. A program gets JSON, but the storm page's form puts an export's reply in
// place of the page, so a browser gets that one as a page too.
import error
import server/http { Request, Response }
import ./layout

pub fn respond(request: Request, failure: error.Error) -> Response {
  is_download = request.route().starts_with("/exports/") and asks_for_html(request)
  if failure.status == 401 and (is_download or request.path == "/") {
    return http.redirect("/sign-in")
  }

  if not is_download { return http.coded_errors(request, failure) }
  layout.respond(
    failure.status,
    "No download",
    """
      <h1>That sheet wasn't made</h1>
      <p role="alert">{reason_for(failure)}</p>
      <p><a href="/">Back to the storm page</a></p>
      """,
  )
}

// HTML has to be named, since programs send */*. A header that can't be read asks for nothing.
fn asks_for_html(request: Request) -> Bool {
  {
    request.header("accept") is some(accept)
      and accept.lower_ascii().contains("text/html")
      and request.accepts(["text/html"]) is not none
  } catch _ {
    false
  }
}

// The program's own refusals bring a sentence. The others are the server library's.
fn reason_for(failure: error.Error) -> Text {
  if failure.sentence() is some((sentence, values)) {
    var reason = copy sentence
    for (name, value) in values { reason = reason.replace("\{{name}}", value) }
    return reason
  }

  match error.field_of(failure) {
    "from" => "The first day has to be one date, such as 2026-10-25."
    "to" => "The last day has to be one date, such as 2026-10-25."
    "station" => "A station's code has up to 40 lower-case letters, digits or hyphens, and can't start with a hyphen."
    else => if failure.status >= 500 {
      "The server couldn't make it just now, so try again later, or ask for fewer days."
    } else {
      "The server didn't accept the request."
    }
  }
}
