// The warnings, in the order that she sees them.
import ./outlook { Outlook }
import ./spans { Minute }
import ./work { Assignment }

pub type Warning = shortage(Outlook) | gaps(Assignment, minutes: Int)

// An earlier deadline that isn't overdue is short by at least as many minutes.
spec fn is_repeat(short: Outlook, outlooks: [Outlook], now: Minute) -> Bool {
  any other in outlooks {
    now < other.due < short.due and other.missing >= short.missing
  }
}

// Only the first few warnings are in view, so one that tells her nothing new goes last.
spec fn rank(warning: Warning, outlooks: [Outlook], now: Minute) -> (Int, Int) {
  match warning {
    :shortage(short) => (if is_repeat(short, outlooks, now) { 3 } else { 1 }, short.due)
    :gaps(assignment, _) => (2, assignment.due)
  }
}

pub fn in_order(outlooks: [Outlook], stranded: [(Assignment, Int)], now: Minute) -> List<Warning> {
  // None is dropped, repeated or made up.
  claim is_permutation(
    result,
    outlooks.filter(it => it.missing > 0).map(it => Warning.shortage(it))
      + stranded.map(((assignment, minutes)) => Warning.gaps(assignment, minutes)),
  )

  claim every later in 0..result.size {
    every sooner in 0..later {
      rank(result[sooner], outlooks, now) <= rank(result[later], outlooks, now)
    }
  }

  claim never panics

  shortages = outlooks.filter(it => it.missing > 0).map(it => Warning.shortage(it))
  gaps = stranded.map(((assignment, minutes)) => Warning.gaps(assignment, minutes))
  (shortages + gaps).sorted_by(warning => match warning {
    :shortage(short) if is_worst_yet(short, outlooks, now) => (1, short.due)
    :gaps(assignment, _) => (2, assignment.due)
    :shortage(repeat) => (3, repeat.due)
  })
}

fn is_worst_yet(short: Outlook, outlooks: [Outlook], now: Minute) -> Bool {
  claim result == not is_repeat(short, outlooks, now)

  outlooks.filter(it => now < it.due < short.due).all(it => it.missing < short.missing)
}
