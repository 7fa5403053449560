import ./samples { at, european, reducing }
import ./timeline { Activity, Mark }

// A daily rest is r, a reduced one s, a weekly rest x, and a reduced one y.
table mark_of(letter: u8) -> Mark? {
  'r'  => :daily
  's'  => :reduced_daily
  'x'  => :weekly
  'y'  => :reduced_weekly
  else => none
}

// Reads minutes of driving, work, break and rest, as in "d270 b45 w60 r660". A capital letter means
// that there's a second driver.
fn spans_of(text: Str, start: Int = 0) -> List<Span> {
  var spans = List<Span>()
  for word in text.words() {
    activity: Activity = match word[0].lower_ascii() {
      'd' => :driving
      'w' => :other_work
      'b' => :on_break
      else => :rest
    }

    from = spans.last()?.end else start
    end = from + (word[1..].to_int() else panic("a span needs its minutes"))
    mark = mark_of(word[0].lower_ascii())
    spans.push(Span { start: from, end, activity, has_co_driver: word[0] is 'A'..='Z', mark })
  }

  spans
}

fn allows(text: Text) -> Bool { is_legal(spans_of(text), european) }

test "driving needs a full break, which work interrupts" {
  expect allows("d270 b45 d270") and allows("d270 b20 b25 d1")
  expect not allows("d271") and not allows("d270 b44 d1")
  expect not allows("d270 w45 d1") and not allows("d270 b30 w1 b30 d1")
}

test "a shift has only so much driving" {
  expect allows("d270 b45 d270 r660 d270")
  expect not allows("d270 b45 d270 b45 d1") and not allows("D270 B270 D270 B270 D1")
}

test "breaks count toward a shift's length" {
  expect allows("w60 b660 w60")
  expect not allows("w60 b660 w61") and not allows("w60 b721")
}

test "only a shift with two drivers throughout may be longer, or have a shorter rest" {
  expect allows("W60 B1200 r540 w1")
  expect not allows("W60 B1201") and not allows("W60 r539")
  expect not allows("w1 B780") and not allows("B780 w1")
  expect not allows("w1 W60 R659") and not allows("W60 R540 R540")
}

test "a weekly rest starts within six days" {
  six_days = "w720 r720 ".repeat(5) + "w720 r660 w60 "
  expect allows(six_days + "x2700 w720")
  expect not allows(six_days + "w1") and not allows(six_days + "r2699")
}

test "driving is counted by the calendar week" {
  limits = Limits { ..european, driving_per_week: 100, driving_per_two_weeks: 150 }
  expect is_legal(spans_of("d100"), limits) and not is_legal(spans_of("d101"), limits)

  // These drive through Sunday's midnight.
  expect is_legal(spans_of("d150", at(6, 23)), limits)
  expect not is_legal(spans_of("d151", at(6, 23)), limits)
  expect not is_legal(spans_of("d102", at(6, 23, 59)), limits)

  expect is_legal(spans_of("d100 x10080 d50 x10080 d100"), limits)
  expect not is_legal(spans_of("d100 x10080 d51"), limits)
}

test "a timeline has no gaps, overlaps or empty spans" {
  expect is_legal(spans_of("w60") + spans_of("w60", 60), european)
  expect not is_legal(spans_of("w60") + spans_of("w60", each(59, 61)), european)
  expect not allows("w60 b0")
}

test "a rest's mark has to fit its length" {
  expect allows("w1 r2699") and not allows("w1 x2699")
  expect allows("w1 x2700") and not allows("w1 r2700")
}

test "each rest has a mark, and nothing else does" {
  expect not is_legal([Span { ..spans_of("r660")[0], mark: none }], european)
  expect not is_legal([Span { ..spans_of("w660")[0], mark: :daily }], european)
}

fn allows_reduced(text: Text, limits: Limits = reducing) -> Bool {
  is_legal(spans_of(text), limits)
}

test "a reduction lengthens a shift, shortens the rest after it, or both" {
  expect allows_reduced(each("w900", "w900 s660", "w1 s540", "w1 s659", "w900 s540"))
  expect not allows_reduced("w901") and not allows_reduced("w1 s539")
  expect not allows("w781 s660") and not allows("w1 s659")
}

test "a rest is marked reduced daily just if its shift uses a reduction" {
  expect not allows_reduced(each("w781 r660", "w1 r659", "w780 s660", "w781 s2700"))
  expect allows_reduced("w780 r660") and allows_reduced("w781 x2700")
}

test "a short rest has to follow a shift" {
  expect not allows_reduced(each("s540", "w1 r660 s540", "w1 s540 s540"))
}

test "only a weekly rest brings back the reductions" {
  three = "w900 s540 w781 s660 w1 s659 "
  expect allows_reduced(three + "w780 r660") and allows_reduced(three + "w1 x2700 " + three)
  expect not allows_reduced(
    three + each("w1 s659", "w781 s660", "w781", "w781 x2700", "w1 r2699 w781")
  )
}

test "two drivers only use a reduction beyond their own shift and rest" {
  expect allows_reduced("w1 s540 ".repeat(3) + "W1260 R540")
  expect not allows_reduced("W1260 S540") and not allows_reduced("W1261")
  expect allows_reduced("W899 w1 s660") and not allows_reduced("W900 w1")

  generous = Limits { ..reducing, longer_shift: 1300, reduced_daily_rest: 500 }
  expect allows_reduced("W1300 S540 W1 S500", generous)
  expect not allows_reduced(each("W1261 R660", "W1 R539"), generous)
}

test "a reduced weekly rest restarts the six days and the daily reductions" {
  six_days = "w900 s540 ".repeat(3) + "w720 r720 ".repeat(2) + "w720 r660 w60 "
  expect allows_reduced(six_days + each("y1440 ", "y2699 ") + six_days)
  expect not allows_reduced(six_days + each("y1439", "y2700", "r1440"))
  expect not allows("w1 y2699")
}

test "only a full weekly rest ends a row of reduced ones" {
  expect allows_reduced("w1 y2699 w1 x2700 w1 y2699")
  expect not allows_reduced("w1 y2699 w1 " + each("", "r2699 w1 ", "r2700 w1 ") + "y2699")

  two = Limits { ..reducing, reduced_weekly_in_row: 2 }
  expect allows_reduced("w1 y2699 ".repeat(2), two)
    and not allows_reduced("w1 y2699 ".repeat(3), two)
}

test "a rest of full weekly length is only daily if it pays more that way" {
  expect allows_reduced("w1 y1740 " + each("w1 r3659", "w781 s3659", "w1 x3659", "w1 x3660"))
  expect not allows_reduced("w1 y1740 w1 r3660")
}

// Whether a driver who owes 960 minutes by minute 20160 may go on like this from `start`.
fn allows_in_debt(start: Int, text: Str) -> Bool {
  spans = spans_of("y1740 w1 x2700 w1 x2700 w1 x2700 w157 " + text, start - 10_000)
  is_legal(spans, Limits { ..reducing, payback_weeks: 1 })
}

test allows_in_debt {
  18540, ""           => true
  18541, ""           => false
  18540, "r1620 w780" => true
  18540, "r1619"      => false
  16500, "x3660 w780" => true
  16501, "x3660"      => false
  16501, "r3660 w780" => true
  16500, "y2699"      => false
}
