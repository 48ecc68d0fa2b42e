// A station's record is the days that it has totals for.
import server/scenarios
import ./network { log_in, set_up_station, upload_files, with_server }

test "a file from a logger whose clock has reset is refused, and adds no days" with scenarios {
  with_server(() => {
    admin = log_in("admin")
    logger = set_up_station(admin, "changi", "Asia/Singapore")
    refusal = upload_files(logger, ["1970-01-01T00:00:05Z\n2027-03-01T10:00:00+08:00\n"])
    expect refusal.status() == 422 and refusal.text_at("error") == "before_record"
    expect admin.get("/exports/daily.csv?from=1981-01-01&to=2025-12-31").body.lines().size == 1
    expect admin.get("/stations/changi/days/2027-03-02").int_at("total.tips") == 0
  })
}
