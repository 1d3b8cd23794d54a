// The command line of preimage, which runs divisor functions backward.
import big { Nat }
import cli
import system

// Finds every integer with a given totient, divisor sum or divisor count.
data Options { target: Text }

Options is cli.Cli { target as "TARGET" }

fn main() -> u8 {
  options = cli.read<Options>("preimage") catch e { return cli.report(e) }
  target = Nat.parse_decimal(options.target, system.no_limit) else return cli.report(
    cli.invalid("preimage", "TARGET must be a whole number, in digits alone")
  )

  Console.print("{target}")
  0
}
