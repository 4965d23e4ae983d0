type Meter = a | b | c
type Step = read_record(Meter?) | write_output(Meter)

fn Meter.key(self) -> Key { copy @name.bytes }

fn after(steps: [Step]) -> Matcher {
  var matcher = Matcher.new()
  for step in steps {
    match step {
      :read_record(meter) => matcher.add_record(meter.map(known => known.key()))
      :write_output(meter) => _ = matcher.add_output(meter.key())
    }
  }

  matcher
}

test "only a whole output line has a key" {
  pattern = Pattern.parse(`{meter},*`)
  expect key_if_complete(pattern, "M1,ok\n") is not none
  expect key_if_complete(pattern, each("M1,ok", "M1,ok\r", "M1,o\u{0}\u{0}9,ok\n")) is none
}

test "outputs may come in any order, and a record that was passed over stays unfinished" {
  matcher = after([
    :read_record(:a),
    :read_record(:b),
    :read_record(:c),
    :write_output(:c),
    :write_output(:a),
  ])
  expect matcher.finished == [true, false, true]
}

test "records that share a key are finished together" {
  var matcher = after([:read_record(:a), :read_record(:a), :write_output(:a)])
  expect matcher.finished == [false, false] and matcher.is_shared_key(Meter.a.key())
  expect matcher.add_output(Meter.a.key())
  expect matcher.finished == [true, true] and not matcher.is_shared_key(Meter.a.key())
}

test "an output can't finish a record that's read later" {
  expect after([:write_output(:a), :read_record(:a)]).finished == [false]
  expect after([:read_record(:a), :write_output(:a), :write_output(:a), :read_record(:a)]).finished
    == [true, false]
}

// A record is finished if, at some time after it was read, nothing was owed for its key.
test "it agrees with counting what's owed" (steps: List<Step>) {
  var expected = List<Bool>()
  for read_at, step in steps {
    :read_record(meter) = step else continue
    var owed = 0, is_settled = false
    for at, other in steps {
      if other == :read_record(meter) { owed += 1 }
      if other is :write_output(written) and meter == written and owed > 0 { owed -= 1 }
      if at > read_at and owed == 0 { is_settled = true }
    }

    expected.push(is_settled)
  }

  expect after(steps).finished == expected
}
