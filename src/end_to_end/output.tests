// Tests what a script can read from the output, and how that reaches a pipe or a full disk.
import system { FakeLog }
import server/scenarios
import ../factoring { Means }
import ../functions { Function }
import ../main { call_main, run }
import ../model
import ../numbers { Power, nat }

// Reads a word that's in digits, or is a product of powers with no spaces. Its primes are small.
fn factors_of_word(word: Str) -> List<Power> {
  if not word.contains("^") {
    return factoring.proved(factoring.factor(model.parse(word), Means { effort: 0 }))
  }

  word.split('*').map(term => {
    (base, exponent) = term.cut('^')
    Power {
      base: model.parse(base),
      exponent: (exponent else "1").to_int() else panic("no exponent"),
    }
  })
}

test "the first word of a line that begins with a digit gives exactly the target" (multiple: u8)
    with scenarios {
  (command, function, scale) = each(
    ("totient", Function.totient, 1),
    ("sum", Function.sum, 1),
    ("count --to 10^30", Function.count, 1),
    ("count", Function.count, 1),
    ("count", Function.count, 33_211),  // Its examples lie on both sides of 10,000 digits.
    ("count", Function.count, 1_000_000_007),
  )
  target = nat(Int(multiple) * scale)
  result = run("{command} {target} -n 3")
  answers = result.stdout.lines().filter(line => line[0].is_digit())
  expect answers.is_empty() == (result.exit_code == 1)
  for line in answers {
    powers = factors_of_word(line.cut(' ').0)
    bases = powers.map(power => Int(power.base.to_u64() else panic("it's small")))
    expect bases.all(base => model.is_prime(base)) and Set.of(bases).size == bases.size
    expect function.at(powers) == target
  }
}

// Standard output on a disk that has room for some lines, and loses all that come after them.
shared type SmallDisk { room: Int, lost: Int = 0 }

fn SmallDisk.add_lines(edit self, count: Size) {
  kept = min(count, @room)
  @room -= kept
  @lost += count - kept
}

SmallDisk is Console {
  fn print(edit self, _text: Str) { @add_lines(1) }
  fn line(edit self, _text: LogLine) { @add_lines(1) }
}

SmallDisk is Stdout {
  fn write(edit self, data: [u8]) { @add_lines(data.count(byte => byte == '\n')) }

  fn flush(self) -> Stdout.flush {
    if @lost > 0 { :failed(:full) } else { :done }
  }

  fn write_unbuffered(edit self, data: [u8], _more_ms: Int) -> Stdout.write_unbuffered {
    @write(data)
    if @lost > 0 { :failed(:full) } else { :done }
  }
}

type Twos = Int where 0 <= it <= 30
type Room = Int where 0 <= it <= 2000

test "a run fails just if it lost output, and doesn't go on for long after that" (
  twos: Twos,
  multiple: u8,
  room: Room,
) with Console, Stdout = SmallDisk { room }, Log = FakeLog.new() {
  command = each("totient", "sum", "count")
  scale = each(1, 3_628_800)  // The multiples of 10! have long lists.
  code = call_main("{command} {(Int(multiple) << twos) * scale}")
  expect (code == 101) == (Console.lost > 0) and Log.lines.is_empty() == (Console.lost == 0)
  expect Console.lost <= 1010  // A thousand answers, and the lines that come before them.
}

test "a range or --last doesn't go on for long after output is lost"
    with Console, Stdout = SmallDisk { room: 5 }, Log = FakeLog.new() {
  arguments =
    each("count 8 --to 20000", "count 8 --to 20000 --last 3000", "totient 3628800 --from 1")
  expect call_main(arguments) == 101 and Console.lost <= 1000
}

// Standard output in a pipe, and a clock by which each line takes `pace` to come.
shared type Pipe {
  pace: Duration,
  lines: Int = 0,
  held: Int = 0,
  most_held: Int = 0,
  writes: Int = 0,
}

fn Pipe.add_line(edit self) {
  @lines += 1
  @held += 1
  @most_held = max(@most_held, @held)
}

Pipe is Console {
  fn print(edit self, _text: Str) { @add_line() }
  fn line(edit self, _text: LogLine) { @add_line() }
}

Pipe is Stdout {
  fn write(self, _data: [u8]) { panic("only lines are printed") }

  fn flush(edit self) -> Stdout.flush {
    if @held > 0 { @writes += 1 }
    @held = 0
    :done
  }

  fn write_unbuffered(self, _data: [u8], _more_ms: Int) -> Stdout.write_unbuffered {
    panic("only lines are printed")
  }
}

Pipe is Clock {
  fn now(self) -> Moment { Moment.epoch() + @pace * @lines }
  fn monotonic(self) -> MonotonicTime { MonotonicTime.distant_past() + @pace * @lines }
  fn monotonic_micros(self) -> Int { (@pace * @lines).micros() }
}

test "a slow list is passed on a line at a time"
    with Console, Stdout, Clock = Pipe { pace: 100ms }, Log = FakeLog.new() {
  command = each("totient", "sum", "count")
  expect call_main("{command} 40320") == 0 and Console.lines > 100
  expect Console.most_held <= 2  // The example comes with the line above it.
}

test "a fast list is passed on in large pieces"
    with Console, Stdout, Clock = Pipe { pace: 2us }, Log = FakeLog.new() {
  arguments =
    each("totient 3628800", "count 3628800", "totient 3628800 --from 1", "count 8 --to 20000")
  expect call_main(arguments) == 0 and Console.lines > 3000 and Console.writes < Console.lines / 100
}
