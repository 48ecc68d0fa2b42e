// What every web page has in common.
import markup
import server/http { Response }
import server/page

const style: Html = embed "page/style.html"

pub fn respond(status: u16, title: Str, body: Html) -> Response {
  page.html(status, """
    <!doctype html>
    <html lang="en">
    <head>
    <meta charset="utf-8">
    <meta name="viewport" content="width=device-width, initial-scale=1">
    <title>{title}</title>
    {style}
    </head>
    <body>{body}</body>
    </html>
    """)
}
