import cli
import io
import system
import ./commas { Weighting }
import ./primes { Primes }
import ./report
import ./tuning { Division }

// Finds commas among some primes, and scales and chord loops that erase them.
data Options {
  primes: List<Int>,
  from: Weighting = 4,        // the first weighting; a low one favors simple commas
  to: Weighting = 27,         // the last weighting; a high one favors small commas
  max_steps: Division = 200,  // try equal divisions of up to N steps
} where from <= to, "--from is above --to"

Options is cli.Cli { primes as "PRIME" }

// A request that makes no sense, or one that makes sense and has no answer.
type Refusal = invalid(Text) | no_answer(Text)

fn read_primes(numbers: [Int]) -> Primes {
  Primes(numbers) catch e {
    fail Refusal.invalid(match e {
      :not_prime(number) => "{number} isn't a prime"
      :only_the_octave => "name at least one odd prime, as in: scales 2 3 5"
    })
  }
}

fn run(options: Options) {
  primes = read_primes(options.primes)
  found = commas.sweep(primes, options.from, options.to) catch e {
    fail Refusal.no_answer(
      "the exponents outgrow 64 bits at weighting {e.weighting}; stay below it"
    )
  }

  if found.is_empty() {
    fail Refusal.no_answer("these weightings find no comma; raise --to")
  }

  Console.print(report.comma_table(primes, found, tuning.up_to(primes, options.max_steps)))
}

fn main() -> u8 {
  options = cli.read<Options>("scales") catch e { return cli.report(e) }
  run(options) catch refusal {
    return match refusal {
      :invalid(message) => io.report(2, "scales: {system.unquoted_line(message)}")
      :no_answer(message) => io.report(1, "scales: {system.unquoted_line(message)}")
    }
  }

  0
}
