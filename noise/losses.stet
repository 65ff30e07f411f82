// Terms for claims about a band's readings, in which a lost one is none. There's no code here.
import ../proofs/lists { repeated }

// The real readings since the last run of more than `hold` lost ones.
pub spec fn remembered(powers: [F64?], hold: Int) -> [F64] {
  if powers.size == 0 { return [] }
  earlier = remembered(powers[..powers.size - 1], hold)
  if powers[powers.size - 1] is some(power) { return earlier + [power] }
  if lost_at_end(powers) > hold { [] } else { earlier }
}

pub spec fn lost_at_end(powers: [F64?]) -> Int {
  claim result >= 0

  if powers.size == 0 or powers[powers.size - 1] is not none { return 0 }
  lost_at_end(powers[..powers.size - 1]) + 1
}

pub proof fn remembered_after_loss(powers: [F64?], count: Int, hold: Int) {
  require count >= 1

  claim lost_at_end(powers + repeated(none, count)) == lost_at_end(powers) + count
  claim identical(
    remembered(powers + repeated(none, count), hold),
    if lost_at_end(powers) + count > hold { [] } else { remembered(powers, hold) },
  )
  decreases count

  if count > 1 { remembered_after_loss(powers, count - 1, hold) }
}
