// Opens data folders that older programs wrote on 2027-01-07. They're here without their padding.
//
// before_first_dates/ has these stations:
// - changi, in Asia/Singapore, with tips at 1970-01-01T00:00:05Z and 2026-12-01T10:00:00+08:00
// - dry, in Europe/London, with no tips
// - old, in UTC, with a tip at 1850-06-01T09:00:00Z
//
// before_periods/ has kew, in Europe/London from 2026-10-24, with a tip at 2026-10-26T12:00:00Z.
import codec
import sha256
import server/scenarios { TestClient, power_loss, start, write_file }
import ./main
import ./network { daily_tips, day_ending, hour_statuses, id_of, log_in, move_first_date }

const before_first_dates = embed "before_first_dates/"
const before_periods = embed "before_periods/"

// A test can't match a password that was hashed outside it, so this adds an admin of its own.
fn with_old_data(old_files: [(Str, [u8])], scene: fn()) {
  settings: [Str] = ["ADMIN_NAME=second", "ADMIN_PASSWORD=second password"]
  scenarios.run(main.main, autostart: false, settings: settings, () => {
    for (name, bytes) in old_files { write_file("data/{name}", bytes) }
    scene()
  })
}

fn listed_dates(coordinator: TestClient) -> List<Text> {
  listed = coordinator.get("/stations")
  List.filled_by(3, i => listed.text_at("stations.{i}.first_date"))
}

test "an older record starts where its exports did, and a spoiled one can be put right"
    with scenarios {
  with_old_data(before_first_dates, () => {
    start([])
    admin = log_in("second")
    expect listed_dates(admin) == ["1970-01-01", "2027-01-08", "1850-06-02"]
    expect daily_tips(admin, "station=old&from=1800-01-01&to=1850-06-03")
      == [("old", "1850-06-02", 1), ("old", "1850-06-03", 0)]
    expect move_first_date(admin, "changi", "2026-12-01").status() == 200

    // The next start doesn't undo the move.
    power_loss()
    start([])
    rows = daily_tips(admin, "station=changi&from=1981-01-01&to=2026-12-31")
    expect rows.size == 31 and rows.filter(row => row.2 > 0) == [("changi", "2026-12-02", 1)]
  })
}

test "whatever fails during the first start, each older station gets its date" with scenarios {
  with_old_data(before_first_dates, () => {
    simulate(() => start([]))
    power_loss()
    start([])
    expect listed_dates(log_in("second")) == ["1970-01-01", "2027-01-08", "1850-06-02"]
  })
}

test "an older station has no periods or outages, and its sheets keep their first eight columns"
    with scenarios {
  with_old_data(before_periods, () => {
    start([])
    admin = log_in("second")

    // These are the hashes of the older program's own sheets, with their lines joined by LF.
    for (kind, hash) in [
      ("daily", "9c244a4f7c77e152de94753e00290a18e537621e51ab8f735dcc8f3ce67a343c"),
      ("hourly", "50f987bb7bcfb3d4729112947e76ece0ff77d9f6ce6edd3994fa319773631e12"),
    ] {
      lines = admin.get("/exports/{kind}.csv?from=2026-10-01&to=2027-01-07").body.lines()
      as_before = lines.map(line => line.split(',').list()[..8].join(",")).join("\n")
      expect codec.hex(sha256.sha256(as_before)) == hash
      expect lines.count(line => line.ends_with(",missing,0")) == lines.size - 2
    }

    expect day_ending(admin, "kew", "2026-10-27") == "24,1,2,true,partial,0"
    expect hour_statuses(admin, "kew", "2026-10-27") == "mmmp" + "m".repeat(20)
    expect admin.get("/stations/kew/outages").int_at("outages.size") == 0
  })
}

test "a new admin can remove the one in an older program's data, for good" with scenarios {
  with_old_data(each(before_first_dates, before_periods), () => {
    start([])
    second = log_in("second")
    expect second.delete("/coordinators/{id_of(second, "admin")}").status() == 204
    network.start_as("admin")
    expect second.get("/coordinators").int_at("coordinators.size") == 1
  })
}
