import server/scenarios
import ./network { log_in, with_server }

test "a download that a browser asks for is refused with a page" with scenarios {
  with_server(() => {
    browser = log_in("admin").with_header("accept", "text/html")
    refusal = browser.get("/exports/hourly.csv?from=2026-10-26&to=2026-10-25")
    expect refusal.status() == 400 and refusal.header("content-type").starts_with("text/html")
    expect refusal.contains("The last day is before the first.")
    expect refusal.body.contains(`<a href="/">`)
  })
}
