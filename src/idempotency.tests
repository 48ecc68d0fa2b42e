// What an Idempotency-Key does to a logger's request. A post honours it, and an upload ignores it.
import tasks
import server/scenarios { power_loss, start }
import ./network {
  counts, day_ending, log_in, post_tips, set_up_station, tenths_on, upload_files, whole_day,
  with_server,
}

test "a post under a used Idempotency-Key gets its first reply, or is refused if it differs"
    with scenarios {
  with_server(() => {
    logger = set_up_station(log_in("admin"), "kew").with_header("idempotency-key", "1")
    for _ in 0..2 {
      expect post_tips(logger, ["2027-02-01T12:00:00Z"]).int_at("added") == 1
    }

    expect post_tips(logger, ["2027-02-01T12:01:00Z"]).text_at("error") == "key_reused"
  })
}

test "each upload under a used Idempotency-Key is read, and its tips and period are saved"
    with scenarios {
  with_server(() => {
    admin = log_in("admin")
    kew = set_up_station(admin, "kew", "Europe/London", 2, "2026-06-01")
    keyed = kew.with_header("idempotency-key", "tips.csv")
    for (file, date, added) in [
      ("2026-07-22T10:00:00Z\n", "2026-07-23", 1),
      ("2026-07-22T10:00:00Z\n", "2026-07-23", 0),
      ("2026-07-23T10:00:00Z\n", "2026-07-24", 1),
    ] {
      receipt = upload_files(keyed, [file], whole_day(date))
      expect receipt.status() == 200 and counts(receipt) == (added, 1 - added)
      expect day_ending(admin, "kew", date) == "24,1,2,true,complete,24"
    }
  })
}

test "an upload is answered alike with any Idempotency-Key or none, whatever came before"
    with scenarios {
  with_server(() => {
    admin = log_in("admin")
    plain = set_up_station(admin, "kew")
    var minute = 10
    one_key: List<Text> = ["tips.csv", "posted", "", "my tips é.csv", "\"a", "k".repeat(5_000)]
    for keys in one_key.map(key => List.filled(1, key)) + [["a", "b"]] {
      var keyed = copy plain
      for key in keys { keyed.headers.push(("idempotency-key", key)) }
      _ = post_tips(plain.with_header("idempotency-key", "posted"), ["2027-01-01T12:00:00Z"])
      for _ in 0..2 {
        file = "2027-02-01T12:{minute}:00Z\n"
        minute += 1
        expect upload_files(keyed, [file]).body == `{"station":"kew","added":1,"duplicates":0}`
        expect upload_files(keyed, [file]).body == upload_files(plain, [file]).body
        expect upload_files(keyed, ["noon\n"]).body == upload_files(plain, ["noon\n"]).body
      }
    }

    expect tenths_on(admin, "kew", "2027-02-02") == 2 * (minute - 10)
  })
}

test "whatever fails, an upload under a shared Idempotency-Key is only called done if it's saved"
    with scenarios {
  with_server(() => {
    admin = log_in("admin")
    logger = set_up_station(admin, "kew").with_header("idempotency-key", "tips.csv")
    replies = simulate(() => tasks.map_index(2, day => {
      upload_files(logger, ["2027-02-0{day + 1}T12:00:00Z\n"], whole_day("2027-02-0{day + 2}"))
    }))

    power_loss()
    start([])
    for day, reply in replies {
      is_called_done = reply.end is :status(200) | :status(409)
      ending = day_ending(admin, "kew", "2027-02-0{day + 2}")
      expect ending == "24,1,2,true,complete,24"
        or (ending == "24,0,0,true,missing,0" and not is_called_done)
    }
  })
}
