// The reading that the user is considering, and the rival that it's compared with.
import ./analysis { Analysis }
import ./grouping { is_covered }
import ./list_text
import ./readings { Example, could_happen }

pub type Choice {
  pub readonly found: Frozen<Analysis>,
  pub readonly reading: Size,
  pub readonly rival: Size,
  pub part: Size = 0,  // which part of the reading is shown, if there isn't room for all of it
  margin: Text,
}
  // A reading is compared with another one, if there's any other.
  claim if @found.readings.size > 1 {
    @reading < @found.readings.size and @rival < @found.readings.size and @reading != @rival
  }

pub fn Choice.new(take found: Analysis, margin: Str = "") -> Choice {
  rival = if found.readings.size > 1 { 1 } else { 0 }
  Choice { found: Frozen.of(found), reading: 0, rival, margin }
}

// Moving onto the rival swaps the two.
pub fn Choice.select(edit self, reading: Size) {
  require reading < @found.readings.size

  claim @reading == reading and @found == old @found

  if reading == @rival { @rival = @reading }
  if reading != @reading { @part = 0 }
  @reading = reading
}

pub type Direction = previous | next

pub fn Choice.move_rival(edit self, direction: Direction) {
  // Comparing with another reading never changes the one that would be saved.
  claim @reading == old @reading and @found == old @found

  count = @found.readings.size
  step = if direction is :next { 1 } else { count - 1 }
  @rival = (@rival + step) % count
  if @rival == @reading { @rival = (@rival + step) % count }
}

// This is none if the sentence has only one reading.
pub fn Choice.example(self) -> Example? {
  claim (result is none) == (@found.readings.size <= 1)
  claim if result is some(example) {
    [(@reading, @rival), (@rival, @reading)].has((example.covered_by, example.excluded_by))
      and could_happen(example.case, @found.opposites)
      and is_covered(@found.readings[example.covered_by], example.case)
      and not is_covered(@found.readings[example.excluded_by], example.case)
  }

  if @found.readings.size > 1 { @found.example(@reading, @rival) } else { none }
}

pub fn Choice.rewritten(self) -> Text {
  list_text.rewrite(@found, @found.readings[@reading], @margin)
}
