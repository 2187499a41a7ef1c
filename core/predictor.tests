import ./polar
import ./wire { Previous }

fn Predictor.hear(edit self, tick: u32, x: Int, is_in_contact: Bool = true) {
  previous = Previous {
    gap: u16(tick - (@tick else tick)),
    is_in_contact: @is_in_contact,
    force: polar.pack(@latest),
  }

  force = polar.pack(Vector { x })
  self = Predictor.from(Update { session: 0, tick, is_in_contact, force, credit: 0, previous })
}

fn Predictor.next_guesses(edit self, count: Size) -> List<Int> {
  var guesses = List<Int>()
  for _ in 0..count {
    guesses.push(@force().x)
    @advance()
  }

  guesses
}

test "there's no force before the first update, and no trend until the second" {
  var predictor = Predictor.new()
  expect predictor.next_guesses(2) == [0, 0]
  predictor.hear(5, 100)
  expect predictor.next_guesses(3) == [100, 100, 100]
}

test "a trend is followed for twice the gap that it was seen over" {
  var predictor = Predictor.new()
  predictor.hear(0, 100)
  predictor.hear(2, 110)
  expect predictor.next_guesses(7) == [110, 115, 120, 125, 130, 130, 130]
}

test "the guess at a falling force stops at half, and doesn't reverse" {
  var predictor = Predictor.new()
  predictor.hear(0, 200)
  predictor.hear(4, 80)
  expect predictor.next_guesses(5) == [80, 50, 40, 40, 40]
}

test "no trend is drawn across a change of contact" {
  var predictor = Predictor.new()
  predictor.hear(0, 0, false)
  predictor.hear(1, 200)
  expect predictor.next_guesses(3) == [200, 200, 200]
}

test "a guess stays near the latest force" (updates: List<Update>, wait: u8) {
  var predictor = Predictor.new()
  for update in updates {
    if not predictor.is_before(update.tick) { continue }
    predictor = Predictor.from(update)
    for _ in 0..wait { predictor.advance() }
    sent = update.force.unpack()
    expect predictor.force().minus(sent).is_within(sent.size() / 2)
  }
}
