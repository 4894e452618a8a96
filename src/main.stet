import cli
import io
import system { Setting, Stdout }
import ./choice
import ./comma_table
import ./commas { Comma }
import ./divisions { Divisions }
import ./home_key { HomeKey }
import ./lattice { Weighting }
import ./page { Page, piece_size }
import ./primes { Primes }
import ./pump { Pump, most_moves }
import ./ratio { Ratio }
import ./ratio_parser
import ./report
import ./save { Performance }
import ./score { Times }
import ./tuning { Division, Tuning, vanishes }

// Finds commas among some primes, and scales and chord loops that erase them.
data Options {
  primes: List<Int>,
  from: Weighting = 4,        // the first weighting; a low one favors simple commas
  to: Weighting = 27,         // the last weighting; a high one favors small commas
  pick: Count?,               // tune the comma in row N of the table
  comma: Text?,               // skip the search and tune this comma, as 81/80 or '2^-4 3^4 5^-1'
  scales: Count = 2,          // print the best N scales
  steps: Division?,           // use only the equal division of N steps
  max_steps: Division = 200,  // try equal divisions of up to N steps
  max_chords: Count = 1000,   // refuse a loop of more than N chords
  key: HomeKey = :c,          // make NOTE step 0, such as D, F# or Eb
  save: cli.Setting?,         // save each scale of D steps as NAME-D.scl, .mid and -pure.mid
  times: Times?,              // play a saved loop N times around, 4 by default
}
  where from <= to, "--from is above --to",
    pick is none or comma is none, "give --pick or --comma, and not both",
    times is none or save is not none, "--times needs --save",
    save is none or save?.text() != "", "--save needs a name"

Options is cli.Cli {
  primes as "PRIME", comma as "--comma RATIO", key as "--key NOTE", save as "--save NAME"
}

type Count = Int where it >= 1

const usual_times = 4

// Nothing is saved unless all that has been printed so far got through.
claim before save.save {
  after Stdout.write returned _ { Stdout.flush returned :done }
}

// A request that makes no sense, or one that makes sense and has no answer.
type Refusal = invalid(Text) | no_answer(Text)

fn read_primes(numbers: [Int]) -> Primes {
  Primes(numbers) catch e {
    fail Refusal.invalid(match e {
      :not_prime(number) => "{number} isn't a prime"
      :only_the_octave => "name at least one odd prime, as in: scales 2 3 5"
    })
  }
}

fn read_comma(text: Str, primes: Primes) -> Ratio {
  comma = ratio_parser.parse(text, primes) catch e {
    fail Refusal.invalid(match e {
      :not_a_fraction => "--comma takes a fraction, such as 81/80"
      :other_factor(factor) => "the comma has the factor {factor}, which these primes can't make"
      :not_powers => "--comma takes a fraction, such as 81/80, "
        + "or powers of these primes, each once, such as '2^-4 3^4 5^-1'"
    })
  }

  if comma.is_unison() {
    fail Refusal.invalid("the comma is a unison, so there's nothing to erase")
  }

  comma
}

fn find_commas(primes: Primes, options: Options) -> List<Comma> {
  found = commas.sweep(primes, options.from, options.to) catch e {
    limit = weighting_to_stay_below(primes, options.from, e.weighting)
    fail Refusal.no_answer("the exponents outgrow 64 bits at weighting {limit}; stay below it")
  }

  if found.is_empty() {
    fail Refusal.no_answer("these weightings find no comma; raise --to")
  }

  found
}

// A sweep that stops at its first weighting may have started far past the limit, which a sweep from
// 0 then finds.
fn weighting_to_stay_below(primes: Primes, from: Weighting, stopped_at: Weighting) -> Weighting {
  if stopped_at == from {
    _ = commas.sweep(primes, 0, stopped_at) catch e { return e.weighting }
  }

  stopped_at
}

// Returns the tried divisions that erase the comma, best first.
fn find_erasing(
  comma: Ratio,
  primes: Primes,
  tried: Divisions,
  options: Options,
) -> List<Division> {
  claim if succeeds {
    every division in result { vanishes(primes.values, division, comma.exponents) }
  }

  erasing = tried.erasing(primes, comma)
  if erasing.is_empty() {
    fail Refusal.no_answer("{comma.name(primes)} doesn't vanish in {divisions_tried(options)}")
  }

  erasing
}

fn build_loop(comma: Ratio, primes: Primes, max_chords: Count) -> Pump {
  claim if succeeds { result.comma() == comma }

  length = Pump.length_for(comma)
  if length > max_chords {
    fail Refusal.no_answer("the loop would have {length} chords; raise --max-chords to see it")
  }

  if length > most_moves {
    fail Refusal.no_answer("the loop would have {length} chords, which is more than memory holds")
  }

  Pump(comma, primes)
}

fn print_scales(edit page: Page, chosen: [Division], pump: Pump, primes: Primes, home: HomeKey) {
  proved require every division in chosen {
    vanishes(primes.values, division, pump.comma().exponents)
  }

  for division in chosen {
    report.add_scale_and_loop(edit page, primes, pump, Tuning(primes, division), home)
    if page.size >= piece_size { print(edit page) }
  }
}

fn save_scales(edit page: Page, name: Setting, printed: [Division], performance: Performance) {
  print(edit page)
  if Stdout.flush() is :failed(reason) {
    // A closed pipe only gets here if SIGPIPE is ignored. The runtime then exits quietly with 141.
    if reason == :closed { return }
    fail Refusal.no_answer("can't print the scales, so nothing is saved: {reason}")
  }

  save.save(name, printed, performance) catch e {
    fail Refusal.no_answer(match e {
      save.OffTheKeys(_) => "the pure loop would leave MIDI's keys, 0 to 127; lower --times"
      io.Error(error) => "can't save {error.unquoted()}"
    })
  }

  save.add_summary(edit page, name, printed, performance)
}

fn divisions_tried(options: Options) -> Text {
  if options.steps is some(division) { return "{division} equal steps" }
  "any equal division of {tuning.fewest_steps} to {options.max_steps} steps"
}

fn print(edit page: Page) {
  Stdout.write(page.bytes())
  page.clear()
}

// Returns the comma that the options choose. If they choose none, it prints the table to choose
// from, and suggests one.
fn choose_comma(edit page: Page, primes: Primes, tried: Divisions, options: Options) -> Ratio {
  if options.comma is some(text) { return read_comma(text, primes) }

  found = find_commas(primes, options)
  if options.pick is some(row) {
    picked = found.get(row - 1) else fail Refusal.invalid("the table ends at row {found.size}")
    return picked.ratio
  }

  best = tried.best_erasing(primes, found)
  comma_table.write(edit page, primes, found, best, print)
  position = choice.suggest(found, primes, best, options.max_chords)
    else fail Refusal.no_answer("none of these commas vanishes in {divisions_tried(options)}")
  page.add("\nTuning row {position + 1}. To choose another, add --pick N.\n\n")
  found[position].ratio
}

fn run(edit page: Page, options: Options) {
  primes = read_primes(options.primes)
  tried = if options.steps is some(division) {
    Divisions.only(division)
  } else {
    Divisions.up_to(primes, options.max_steps)
  }

  comma = choose_comma(edit page, primes, tried, options)
  erasing = find_erasing(comma, primes, tried, options)
  pump = build_loop(comma, primes, options.max_chords)
  chosen = erasing.first_items(options.scales).sorted()

  report.add_heading(edit page, primes, comma, erasing)
  print_scales(edit page, chosen, pump, primes, options.key)

  if options.save is some(name) {
    times = options.times else usual_times
    performance = Performance { pump, primes, times, home: options.key }
    save_scales(edit page, name.setting(), chosen, performance)
  }
}

fn main() -> u8 {
  options = cli.read<Options>("scales") catch e { return cli.report(e) }
  var page = Page()
  run(edit page, options) catch refusal {
    print(edit page)
    return match refusal {
      :invalid(message) => io.report(2, "scales: {system.unquoted_line(message)}")
      :no_answer(message) => io.report(1, "scales: {system.unquoted_line(message)}")
    }
  }

  print(edit page)
  0
}
