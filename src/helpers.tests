// What the tests share. A scene starts on Monday, March 1, 2027, just after 09:00 UTC.
import time
import server/scenarios { TestClient }
import ./account { joined, signed_in }
import ./people { id_of }

// A time in March 2027, in UTC.
pub fn march(day: Int, hour: Int, minute: Int = 0) -> Moment {
  first = time.Date { year: 2027, month: 3, day: 1 }.start_of_day()
  first + (day - 1) * 24h + hour * 1h + minute * 1m
}

pub data Member { id: Text, client: TestClient }

pub fn member(name: Str) -> Member {
  client = joined(name)
  Member { id: id_of(signed_in("admin"), name), client }
}
