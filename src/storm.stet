// The table of every station's rain right now, which the live page shows.
import markup
import zone as zones { Zone }
import ./days { Day }
import ./saved_totals
import ./standing { Standing }
import ./state { State }
import ./station { Station }
import ./tips
import ./totals { DayTotals, Total }

// A day is none if it's before the record, or doesn't last 23, 24 or 25 hours.
data Reading {
  code: Text,
  station: Station,
  today: DayTotals?,
  yesterday: DayTotals?,
  last_tip: Moment?,
}

spec fn is_recorded(state: State, code: Str, moment: Moment, now: Moment) -> Bool {
  state.has_day_for(code, moment)
    and state.zone_of(code) is some(zone)
    and days.containing(zone, moment) is some(day)
    and state.has_in_record(code, day.date, now)
}

fn reading_of(state: State, code: Str, station: Station, now: Moment) -> Reading {
  proved require state.station_row(code) == station
  claim if result.today is some(rain) {
    saved_totals.is_saved_day(state, code, rain) and rain.day.has(now)
  }

  claim if result.yesterday is some(rain) { saved_totals.is_saved_day(state, code, rain) }

  // A day in the station's record is never left out, and the day before is the one just before.
  claim if is_recorded(state, code, now, now) { result.today is not none }
  claim if result.today is some(rain)
      and is_recorded(state, code, rain.day.period.from - 1us, now) {
    result.yesterday is some(earlier) and earlier.day.has(rain.day.period.from - 1us)
  }

  zone = station.zone()
  today = recorded_day(station, zone, now, now)
  yesterday = if today is some(day) {
    recorded_day(station, zone, day.period.from - 1us, now)
  } else {
    none
  }

  Reading {
    code,
    station,
    today: today.map(day => saved_totals.totals_for(state, code, station.bucket, day, now)),
    yesterday: yesterday.map(day => saved_totals.totals_for(state, code, station.bucket, day, now)),
    last_tip: tips.last(state, code, station, zone),
  }
}

fn recorded_day(station: Station, zone: Zone, moment: Moment, now: Moment) -> Day? {
  day = try days.containing(zone, moment)
  if station.has_in_record(day.date, now) { day } else { none }
}

// The rain in the clock hour that has `moment`, which may be on either side of 9 a.m.
fn Reading.hour_at(self, moment: Moment) -> Total? {
  hour_in(@today, moment) else hour_in(@yesterday, moment)
}

fn hour_in(day_totals: DayTotals?, moment: Moment) -> Total? {
  rain = try day_totals
  if rain.day.has(moment) { rain.hours[rain.day.hour_of(moment)] } else { none }
}

pub fn table_at(state: State, now: Moment) -> Html {
  var readings = state.stations.all().map(row => reading_of(state, row.key(), row.value(), now))
  if readings.is_empty() { return "<p>There are no stations yet.</p>" }

  // The wettest come first, and one with no total goes last.
  readings.sort_by(reading => -(reading.today?.whole.tenths_mm else -1))
  rows = readings.map(reading => {
    row_of(reading, Standing.of(state, reading.code, reading.station, now), now)
  })

  """
    <table>
    <thead><tr>
    <th>Station</th><th>Day ending 9 a.m.</th><th>This hour</th><th>Last hour</th><th>Day so far</th>
    <th>Day before</th><th>Hour by hour</th><th>Last tip</th><th>Reported to</th>
    </tr></thead>
    <tbody>{rows}</tbody>
    </table>
    """
}

fn row_of(reading: Reading, standing: Standing, now: Moment) -> Html {
  zone = reading.station.zone()
  date = reading.today.map(rain => "{rain.day.date}") else "–"
  bars: Html = if reading.today is some(rain) { chart_of(rain) } else { "" }
  silent: Html = if standing.is_silent { " <mark>silent</mark>" } else { "" }
  out_of_order: Html = if standing.is_out_of_order { " <mark>out of order</mark>" } else { "" }
  """
    <tr>
    <th scope="row">{reading.station.name}<small>{reading.code}</small></th>
    <td>{date}</td>
    <td>{millimetres(reading.hour_at(now), standing)}</td>
    <td>{millimetres(reading.hour_at(now - 1h), standing)}</td>
    <td><b>{millimetres(reading.today?.whole, standing)}</b></td>
    <td>{millimetres(reading.yesterday?.whole, standing)}</td>
    <td>{bars}</td>
    <td>{local_time(zone, reading.last_tip)}</td>
    <td>{local_time(zone, standing.reported_to)}{silent}{out_of_order}</td>
    </tr>
    """
}

fn local_time(zone: Zone, moment: Moment?) -> Text {
  zone.format("%F %H:%M %Z", moment else return "–")
}

fn millimetres(figure: Total?, standing: Standing) -> Text {
  total = figure else return "–"
  mark = if standing.doubts(total) { "?" } else { "" }
  "{total.tenths_mm / 10}.{total.tenths_mm % 10}{mark}"
}

// The chart is as tall as 10 mm, or as its wettest hour if that's more, so drizzle looks like
// drizzle.
fn chart_of(rain: DayTotals) -> Html {
  var top = 100, bars = List<Html>()
  for total in rain.hours { top = max(top, total.tenths_mm) }
  for hour, total in rain.hours {
    height = total.tenths_mm
    if height > 0 {
      bars.push("""
        <rect x="{hour * 4}" y="{top - height}" width="3" height="{height}"></rect>
        """)
    }
  }

  """
    <svg viewBox="0 0 {rain.hours.size * 4} {top}" preserveAspectRatio="none" role="img" aria-label="Rain in each hour since 9 a.m.">{bars}</svg>
    """
}
