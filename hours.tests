import ./samples { at, european }
import ./timeline { Activity, Mark }

// A daily rest is r, a reduced one s, a weekly rest x, and a reduced one y.
table mark_of(letter: u8) -> Mark? {
  'r'  => :daily
  's'  => :reduced_daily
  'x'  => :weekly
  'y'  => :reduced_weekly
  else => none
}

// Reads minutes of driving, work, break and rest, as in "d270 b45 w60 r660". A capital letter means
// that there's a second driver.
fn spans_of(text: Str, start: Int = 0) -> List<Span> {
  var spans = List<Span>()
  for word in text.words() {
    activity: Activity = match word[0].lower_ascii() {
      'd' => :driving
      'w' => :other_work
      'b' => :on_break
      else => :rest
    }

    from = spans.last()?.end else start
    end = from + (word[1..].to_int() else panic("a span needs its minutes"))
    mark = mark_of(word[0].lower_ascii())
    spans.push(Span { start: from, end, activity, has_co_driver: word[0] is 'A'..='Z', mark })
  }

  spans
}

fn allows(text: Text) -> Bool { is_legal(spans_of(text), european) }

test "driving needs a full break, which work interrupts" {
  expect allows("d270 b45 d270") and allows("d270 b20 b25 d1")
  expect not allows("d271") and not allows("d270 b44 d1")
  expect not allows("d270 w45 d1") and not allows("d270 b30 w1 b30 d1")
}

test "a shift has only so much driving" {
  expect allows("d270 b45 d270 r660 d270")
  expect not allows("d270 b45 d270 b45 d1") and not allows("D270 B270 D270 B270 D1")
}

test "breaks count toward a shift's length" {
  expect allows("w60 b660 w60")
  expect not allows("w60 b660 w61") and not allows("w60 b721")
}

test "only a shift with two drivers throughout may be longer, or have a shorter rest" {
  expect allows("W60 B1200 r540 w1")
  expect not allows("W60 B1201") and not allows("W60 r539")
  expect not allows("w1 B780") and not allows("B780 w1")
  expect not allows("w1 W60 R659") and not allows("W60 R540 R540")
}

test "a weekly rest starts within six days" {
  six_days = "w720 r720 ".repeat(5) + "w720 r660 w60 "
  expect allows(six_days + "x2700 w720")
  expect not allows(six_days + "w1") and not allows(six_days + "r2699")
}

test "driving is counted by the calendar week" {
  limits = Limits { ..european, driving_per_week: 100, driving_per_two_weeks: 150 }
  expect is_legal(spans_of("d100"), limits) and not is_legal(spans_of("d101"), limits)

  // These drive through Sunday's midnight.
  expect is_legal(spans_of("d150", at(6, 23)), limits)
  expect not is_legal(spans_of("d151", at(6, 23)), limits)
  expect not is_legal(spans_of("d102", at(6, 23, 59)), limits)

  expect is_legal(spans_of("d100 x10080 d50 x10080 d100"), limits)
  expect not is_legal(spans_of("d100 x10080 d51"), limits)
}

test "a timeline has no gaps, overlaps or empty spans" {
  expect is_legal(spans_of("w60") + spans_of("w60", 60), european)
  expect not is_legal(spans_of("w60") + spans_of("w60", each(59, 61)), european)
  expect not allows("w60 b0")
}

test "a rest's mark has to fit its length" {
  expect allows("w1 r2699") and not allows("w1 x2699")
  expect allows("w1 x2700") and not allows("w1 r2700")
}

test "each rest has a mark, and nothing else does" {
  expect not is_legal([Span { ..spans_of("r660")[0], mark: none }], european)
  expect not is_legal([Span { ..spans_of("w660")[0], mark: :daily }], european)
}
