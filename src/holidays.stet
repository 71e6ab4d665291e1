// Producers say which dates are holidays.
import json { Json }
import settings
import sql { Row }
import time { Date }
import zone { Zone }
import server/db { Page, Tx }
import server/http { SignedIn }
import server/verbs { Verbs }
import ./access { Bearer, Producer }
import ./api { Name, Paging }
import ./rules/calendar { Calendar }

pub fn add_routes(edit router: http.Router<Bearer>) {
  router.read("GET /holidays", list_holidays)
  router.change("PUT /holidays/:date", set_holiday)
  router.change("DELETE /holidays/:date", remove_holiday)
}

data Holiday is Json, Row { date: Date, name: Text }

fn list_holidays(_: SignedIn<Bearer>, paging: Paging) -> Page<Holiday> {
  db.page<Holiday>(access.holidays(), "date", paging.page())
}

data Definition is Json { name: Name }

fn set_holiday(producer: Producer, edit tx: Tx, date: Date, new: Definition) {
  tx.execute("""
    insert into {access.edit_holidays(producer)} (date, name) values ({date}, {new.name})
    on conflict (date) do update set name = excluded.name
    """)
}

fn remove_holiday(producer: Producer, edit tx: Tx, date: Date) {
  tx.must_change("delete from {access.edit_holidays(producer)} where date = {date}")
}

pub fn station_calendar(edit tx: Tx) -> Calendar {
  Calendar {
    zone: settings.Given<Zone>.get(),
    holidays: Set.of(tx.all<Date>("select date from {access.holidays()}")),
  }
}
