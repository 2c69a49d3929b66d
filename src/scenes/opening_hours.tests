// Setting the weekly hours and the closures. checklist.tests has what they do to a silence.
import /src/main { with_server }
import ./shop { add_closure, daily, open_shop, refuses, set_hours }

with main

test "new hours keep the earlier ones, and replace the later ones" {
  with_server(() => {
    (shop, now) = (open_shop(), Clock.now())
    expect set_hours(shop.clerk, now, daily(7, 22)).status() == 403
    expect set_hours(shop.manager, now + 48h, daily(7, 22)).status() == 204
    expect set_hours(shop.manager, now, daily(9, 17)).status() == 204
    backward = `{"week":[{"days":["monday"],"opens":20,"closes":8}]}`
    expect shop.manager.put("/opening-hours", backward).status() == 400

    hours = shop.clerk.get("/opening-hours")
    expect hours.int_at("timetables.size") == 2
    expect hours.int_at("timetables.0.week.0.opens") == 8
    expect hours.int_at("timetables.1.week.0.opens") == 9
  })
}

test "a manager adds a closure, and takes it back" {
  with_server(() => {
    (shop, now) = (open_shop(), Clock.now())
    expect add_closure(shop.manager, now, now).status() == 400
    id = add_closure(shop.manager, now, now + 24h).int_at("id")
    expect shop.clerk.get("/opening-hours").int_at("closures.0.id") == id
    expect shop.clerk.delete("/closures/{id}").status() == 403
    expect shop.manager.delete("/closures/{id}").status() == 204
    expect shop.clerk.get("/opening-hours").int_at("closures.size") == 0
  })
}

test "hours and closures can't reach past the year 9999 in UTC" {
  with_server(() => {
    (shop, start) = (open_shop(), "2027-03-01T00:00:00Z")
    (latest, too_late) = ("9999-12-31T23:59:59Z", "9999-12-31T23:59:59-23:00")
    before = shop.clerk.get("/opening-hours").body
    expect refuses(set_hours(shop.manager, too_late, daily(9, 17)), "since")
    expect refuses(add_closure(shop.manager, start, too_late), "ends_at")
    expect shop.clerk.get("/opening-hours").body == before

    expect set_hours(shop.manager, latest, daily(9, 17)).status() == 204
    expect add_closure(shop.manager, start, latest).status() == 201
  })
}
