// Keeps a search small, by dropping each candidate that an earlier one is about as good as.
import ../timeline { Limits }

// The first slack to try after none, in minutes. It has to be small beside the limits.
pub fn first_slack_for(limits: Limits) -> Int { (limits.full_break / 4).clamp(1, 10) }

// Returns the indexes of at most `width` of `count` candidates, which are in order of preference.
// `covers(a, b, slack)` says that a is no worse than b by more than that many minutes on any count.
// The slack grows until few enough are left, so those that differ most are kept. The first always
// is. With enough slack, any `width + 1` candidates must include one that covers a later one.
pub fn choose(
  count: Size,
  width: Size,
  first_slack: Int,
  covers: fn(Size, Size, Int) -> Bool,
) -> List<Size> {
  var kept = List<Size>(), slack = 0
  for candidate in 0..count {
    add_unless_covered(edit kept, candidate, slack, covers)
    while kept.size > width {
      slack = max(first_slack, slack * 2)
      for again in replace(edit kept, []) { add_unless_covered(edit kept, again, slack, covers) }
    }
  }

  kept
}

fn add_unless_covered(
  edit kept: List<Size>,
  candidate: Size,
  slack: Int,
  covers: fn(Size, Size, Int) -> Bool,
) {
  // The latest are the most like the candidate, so they're tried first.
  if kept.find_last_where(earlier => covers(earlier, candidate, slack)) is none {
    kept.push(candidate)
  }
}
