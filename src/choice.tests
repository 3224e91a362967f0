import ./samples { Links, analyzed, chain }

type Step = select(u16) | move_rival(Direction)

test "the example always separates the reading from its rival" (links: Links, steps: List<Step>) {
  found = analyzed(chain(links))
  var choice = Choice(found)
  for step in steps {
    match step {
      :select(number) => choice.select(number % found.readings.size)
      :move_rival(direction) => choice.move_rival(direction)
    }

    if choice.example() is some(example) {
      expect found.readings[choice.reading].covers(example.case)
        != found.readings[choice.rival].covers(example.case)
    } else {
      expect found.readings.size == 1
    }
  }
}
