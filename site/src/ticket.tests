test "a ticket's code reads back" (ticket: Ticket) { expect Ticket.parse(ticket.code()) == ticket }

test "a code that names no ring is refused" {
  code =
    each("", "tour", "tour-0", "tour-13", "day-2027-02-30", "hard--1", "hard-1000000", "silly-4")
  expect Ticket.parse(code) is none
}

test "any day has a ring, and the next day has another" {
  day = Date.parse(each("0001-01-01", "2027-01-09", "9999-12-30")) else panic("not a date")
  next = day.plus_days(1) else panic("no next day")
  expect Ticket.daily(day).puzzle().ring != Ticket.daily(next).puzzle().ring
}
