import ./draft { Draft }
import ./sketch

fn needed(calendar: Str, rounds: u8, dates: u8, steps_for_sale: u8) -> u8 {
  fewest(
    Draft { ..Draft.blank(), calendar: sketch.draw(calendar), rounds, dates, steps_for_sale }.term()
  )
}

test needed {
  "ccccc", 2, 1, 1             => 1
  "cc", 0, 0, 0                => 1
  "CCCCC", 0, 1, 1             => 5
  "cTTcC cEeEC cEaEC", 2, 1, 1 => 3
  "CCCCCCCCCC", 3, 0, 3        => 7
  "CCCCCCCCCC", 2, 0, 3        => 8
  "CCCCCCCCCC", 0, 0, 3        => 10
  "CCCCCCCccc", 3, 3, 0        => 10
}
