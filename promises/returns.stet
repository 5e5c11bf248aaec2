// No damage, corrections or marks can keep a call from returning.
part of proved

pub fn surveying_always_returns(stored: Stored, rows: [Row]) {
  // That's as many keys as a Map can hold.
  require rows.size < 1 << 32
  claim never panics
  claim terminates

  _ = answers_of(survey(stored, rows))
}

pub fn correcting_and_marking_always_return(
  stored: Stored,
  rows: [Row],
  given: [Correction<Int>],
  ids: [Int],
) {
  // A Set holds fewer than 2^32 keys. There can be three joined pairs for each row, and each mark
  // can stand for two corrections.
  require rows.size < 1 << 30, given.size < 1 << 30, ids.size < 1 << 30
  claim never panics
  claim terminates

  found = survey(stored, rows)
  ask_everything(found)
  corrected = found.corrected(given)
  ask_everything(corrected)
  ask_everything(corrected.with_read_only(ids))
}

fn answers_of(found: Survey<Row, Int>) -> Answers {
  Answers {
    faults: found.faults(),
    chains: found.chains(),
    order: found.order(),
    repairs: found.repairs(),
  }
}

// A refusal doesn't keep the later calls from being made.
fn ask_everything(found: Survey<Row, Int>) {
  _ = answers_of(found) catch _ {}
  _ = found.guesses() catch _ {}
}
