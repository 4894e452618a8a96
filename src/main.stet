import cli
import io
import system
import ./primes { Primes }

// Finds commas among some primes, and scales and chord loops that erase them.
data Options { primes: List<Int> }

Options is cli.Cli { primes as "PRIME" }

fn refuse(exit_code: u8, message: Str) -> u8 {
  io.report(exit_code, "scales: {system.unquoted_line(message)}")
}

fn main() -> u8 {
  options = cli.read<Options>("scales") catch e { return cli.report(e) }
  primes = Primes(options.primes) catch e {
    return match e {
      :not_prime(number) => refuse(2, "{number} isn't a prime")
      :only_the_octave => refuse(2, "name at least one odd prime, as in: scales 2 3 5")
    }
  }

  Console.print("Primes {primes.values}")
  0
}
