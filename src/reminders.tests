// Reminders alone, given notices. remind_end_to_end.tests checks them from input to output.
import ./config { parse_config }

// One line of ten bytes for each of these services, whose names are single letters.
fn losses(services: Str) -> List<Notice> {
  services.bytes.map(name => {
    Notice { service: [name], lines: [0, 0, 1, 0, 0, 0], bytes: 10, late: 0 }
  })
}

// Each notice's service, and how many lines it counts.
fn summary(notices: [Notice]) -> Text {
  notices.map(notice => "{notice.service.utf8_lossy()}{notice.lines.sum()}").join(" ")
}

fn Reminders.after(edit self, number: Int, services: Str) -> Text {
  summary(@sift(number, losses(services)))
}

fn reminders_with(settings: Str) -> Reminders { Reminders(parse_config("rate 1/s\n{settings}")) }

test "with no pause, every notice is written as it arises" {
  var reminders = reminders_with("")
  for number in [0, 1, 1] { expect reminders.after(number, "ba") == "b1 a1" }
}

test "a pause is rounded up, and the notice that ends it starts another" {
  var reminders = reminders_with("remind 1001ms")
  written = [0, 1, 2, 3, 4].map(number => reminders.after(number, "a"))
  expect written == ["a1", "", "a2", "", "a2"]
}

test "after a pause with no loss, the next is reported at once" {
  var reminders = reminders_with("remind 2s")
  expect reminders.after(0, "a") == "a1"
  expect reminders.after(2, "") == ""
  expect reminders.after(1, "a") == "a1"
}

test "each count is the sum of those in the notices that it stands for" {
  var reminders = reminders_with("remind 2s")
  _ = reminders.after(0, "a")
  held = Notice { service: ['a'], lines: [1, 2, 3, 4, 5, 6], bytes: 700, late: 8 }
  expect reminders.sift(1, [held]) == []
  expect reminders.sift(2, [held])
    == [Notice { service: ['a'], lines: [2, 4, 6, 8, 10, 12], bytes: 1400, late: 16 }]
}

test "listed services come first, and then the others by their oldest unreported notices" {
  var reminders = reminders_with("remind 3s\nteam t\nservice b\nteam u\nservice a")
  expect reminders.after(0, "baxyz") == "b1 a1 x1 y1 z1"
  expect reminders.after(2, "az") == ""
  expect reminders.after(1, "yz") == ""
  if each(true, false) {
    expect reminders.after(3, "bwx") == "b1 a1 z2 y1 w1 x1"
  } else {
    expect summary(reminders.take_all()) == "a1 z2 y1"
  }

  expect reminders.take_all() == []
}
