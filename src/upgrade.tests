// Opens a data folder that the program wrote on 2027-01-07, before there were first dates. It's in
// before_first_dates/, without its padding, and has these stations:
// - changi, in Asia/Singapore, with tips at 1970-01-01T00:00:05Z and 2026-12-01T10:00:00+08:00
// - dry, in Europe/London, with no tips
// - old, in UTC, with a tip at 1850-06-01T09:00:00Z
import server/scenarios { TestClient, power_loss, start, write_file }
import ./main
import ./network { daily_tips, log_in, move_first_date }

const old_files = embed "before_first_dates/"

// A test can't match a password that was hashed outside it, so this adds an admin of its own.
fn with_old_data(scene: fn()) {
  settings: [Str] = ["ADMIN_NAME=second", "ADMIN_PASSWORD=second password"]
  scenarios.run(main.main, autostart: false, settings: settings, () => {
    for (name, bytes) in old_files { write_file("data/{name}", bytes) }
    scene()
  })
}

fn listed_dates(coordinator: TestClient) -> List<Text> {
  listed = coordinator.get("/stations")
  List.filled_by(3, i => listed.text_at("stations.{i}.first_date"))
}

test "an older record starts where its exports did, and a spoiled one can be put right"
    with scenarios {
  with_old_data(() => {
    start([])
    admin = log_in("second")
    expect listed_dates(admin) == ["1970-01-01", "2027-01-08", "1850-06-02"]
    expect daily_tips(admin, "station=old&from=1800-01-01&to=1850-06-03")
      == [("old", "1850-06-02", 1), ("old", "1850-06-03", 0)]
    expect move_first_date(admin, "changi", "2026-12-01").status() == 200

    // The next start doesn't undo the move.
    power_loss()
    start([])
    rows = daily_tips(admin, "station=changi&from=1981-01-01&to=2026-12-31")
    expect rows.size == 31 and rows.filter(row => row.2 > 0) == [("changi", "2026-12-02", 1)]
  })
}

test "whatever fails during the first start, each older station gets its date" with scenarios {
  with_old_data(() => {
    simulate(() => start([]))
    power_loss()
    start([])
    expect listed_dates(log_in("second")) == ["1970-01-01", "2027-01-08", "1850-06-02"]
  })
}
