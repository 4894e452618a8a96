// These tests run the real main on a simulated machine. They're in the order of a run's steps, and
// a helper that only one group needs is at the top of that group.
import server/scenarios { CommandResult, read_file, read_file_bytes, run_command, write_file }
import ./player { Heard, chord_at, is_close }
import ./samples { draw_primes }

// The whole of what some runs print.
const meantone: [u8] = embed "../test/expected/meantone.out"
const long_comma: [u8] = embed "../test/expected/long_comma.out"
const starling: [u8] = embed "../test/expected/starling.out"
const in_c: [u8] = embed "../test/expected/in_c.out"
const in_d_flat: [u8] = embed "../test/expected/in_d_flat.out"
const in_d: [u8] = embed "../test/expected/in_d.out"
const in_e: [u8] = embed "../test/expected/in_e.out"
const in_f: [u8] = embed "../test/expected/in_f.out"
const in_a_sharp: [u8] = embed "../test/expected/in_a_sharp.out"

fn with_tool(scene: fn()) { scenarios.run(main, autostart: false, scene) }

fn printing(output: [u8]) -> CommandResult { CommandResult { stdout: output.utf8_lossy() } }

fn refusal(exit_code: Int, message: Str) -> CommandResult {
  CommandResult { exit_code, stderr: "scales: {message}\n" }
}

// A run that prints the table, suggests a row, and then goes on as `tuned` does.
fn suggested(table_text: Str, row: Int, tuned: CommandResult) -> CommandResult {
  line = "Tuning row {row}. To choose another, add --pick N."
  CommandResult { ..tuned, stdout: "{table_text}\n\n{line}\n\n{tuned.stdout}" }
}

// ## The primes

test "anything but a list of primes is refused" with scenarios {
  with_tool(() => {
    expect run_command("3 4") == refusal(2, "4 isn't a prime")
    expect run_command(each("", "2"))
      == refusal(2, "name at least one odd prime, as in: scales 2 3 5")
    expect run_command("3 99999999999999999999").exit_code == 2
  })
}

// ## The sweep: --from and --to

fn stay_below(weighting: Int) -> CommandResult {
  refusal(1, "the exponents outgrow 64 bits at weighting {weighting}; stay below it")
}

fn stop_of(primes: Primes, from: Weighting, to: Weighting) -> Weighting? {
  _ = commas.sweep(primes, from, to) catch overflow { return overflow.weighting }
  none
}

test "a sweep says why it has no answer" with scenarios {
  with_tool(() => {
    expect run_command("3 --from 0 --to 1")
      == refusal(1, "these weightings find no comma; raise --to")
    expect run_command(each("3 --from 9 --to 8", "3 --from -1", "3 --to 1001")).exit_code == 2
  })
}

test "a sweep that starts past the limit is told where the one from 0 stops" with scenarios {
  with_tool(() => {
    expect run_command("3 --from 200 --to 200") == stay_below(126)
    expect run_command("3 5 --from 400 --to 500") == stay_below(186)
    expect run_command("3 --from {each(0, 125, 126, 127, 1000)} --to 1000") == stay_below(126)
    expect run_command("3 --from 0 --to 125").exit_code == 0
  })
}

test "--from can move the limit either way" with scenarios {
  with_tool(() => {
    expect run_command("7 11 --from 0 --to 200") == stay_below(184)
    expect run_command("7 11 --from 185 --to 185").stdout.starts_with("Commas of 2 7 11,")
    expect run_command("7 11 --from 185 --to 200") == stay_below(186)
    expect run_command("3 5 19 41 --from 0 --to 400") == stay_below(306)
    expect run_command("3 5 19 41 --from 305 --to 400") == stay_below(305)
  })
}

// --from moves the limit for some of these, and those near a power of 2 can lower it.
const limit_primes = [3, 5, 7, 11, 19, 41, 127, 257, (1 << 61) - 1]
type Few = Int where 1 <= it <= 4
type Light = Int where 0 <= it <= 20

test "the weighting to stay below is a real stop, and staying below it works" (
  count: Few,
  offset: Light,
  more: Light,
) with scenarios {
  primes = Primes(draw_primes(limit_primes, count))
  from = 60 * primes.values.size - 5 + offset  // The limit is usually in this range.
  to = from + more
  with_tool(() => {
    arguments = "{primes.values.map(prime => "{prime}").join(" ")} --from {from} --to {to}"
    answer = run_command(arguments)
    own = stop_of(primes, from, to) else {
      expect answer.stdout.starts_with("Commas of")
      return
    }

    named = [
      own,
      stop_of(primes, 0, 1000) else panic("five primes stop long before 1000"),
    ].first_where(stop => answer == stay_below(stop))
      else panic("neither sweep stops there: {answer.stderr}")

    if from < own { expect named == own }
    expect stop_of(primes, if from < named { from } else { 0 }, named - 1) is none
  })
}

// ## The table, its suggestion and --pick

test "with only primes, it prints the table and tunes a suggestion" with scenarios {
  with_tool(() => {
    table_text = """
      Commas of 2 3 5, simplest first

      #   cents  weighting  vanishes in  ratio  factors
      1  70.672          6  7 10 13      25/24  2^-3 3^-1 5^2
      2  21.506          6  7 12 19      81/80  2^-4 3^4 5^-1

      Tuning row 2. To choose another, add --pick N.
      """
    expect run_command("5 3 --from 6 --to 6 --scales 1 --max-steps 20")
      == CommandResult { stdout: "{table_text}\n\n{meantone.utf8_lossy()}" }
  })
}

test "--pick tunes a row of the table" with scenarios {
  with_tool(() => {
    expect run_command("3 5 --pick 3") == run_command("3 5 --comma 128/125")
    expect run_command("3 5 --from 7 --to 7 --pick 99").exit_code == 2
    expect run_command("3 5 --pick 1 --comma 81/80").exit_code == 2
  })
}

// ## --comma

fn not_a_ratio() -> CommandResult {
  forms = "a fraction, such as 81/80, or powers of these primes, each once, such as '2^-4 3^4 5^-1'"
  refusal(2, "--comma takes {forms}")
}

test "a named comma gets its best scale and a loop" with scenarios {
  with_tool(() => {
    expect run_command("3 5 --comma 81/80 --scales 1 --max-steps 20") == printing(meantone)
    expect run_command("3 5 --comma 80/81").stdout
      .ends_with("misses by 80/81, 21.506 cents flat.\n")
  })
}

test "a fraction is judged by its lowest terms" with scenarios {
  with_tool(() => {
    expect run_command("3 5 --comma 567/560 --steps 12")
      == run_command("3 5 --comma 81/80 --steps 12")
    expect run_command("3 5 --comma 77/70")
      == refusal(2, "the comma has the factor 11, which these primes can't make")
    expect run_command("3 5 --comma 7/7")
      == refusal(2, "the comma is a unison, so there's nothing to erase")
  })
}

test "--comma takes powers of the primes" with scenarios {
  with_tool(() => {
    expect run_command("3 5 --comma '2^38 3^-2 5^-15' --steps 31") == printing(long_comma)
    expect run_command("3 5 7 --comma ' 7 5^-3  3^2 2 ' --steps 19") == printing(starling)
    expect run_command("3 5 --comma '2^-4 3^4 5^-9223372036854775808'") == not_a_ratio()
    expect run_command("3 5 --comma '2^-4 3^2 3^2 5^-1'") == not_a_ratio()
    expect run_command("--help").stdout.contains("'2^-4 3^4 5^-1'")

    huge = "2^-8000000000000000000 3^8000000000000000000 5^-2000000000000000000"
    expect run_command("3 5 --comma '{huge}'")
      == refusal(1, "the loop would have 8000000000000000000 chords; raise --max-chords to see it")
  })
}

test "a comma that can't be tuned is refused, with the reason" with scenarios {
  with_tool(() => {
    expect run_command("3 5 --comma {each("81", "''")}") == not_a_ratio()
    expect run_command("3 5 --comma 81/") == refusal(2, "--comma takes a fraction, such as 81/80")
    expect run_command("3 5 --comma 50/49")
      == refusal(2, "the comma has the factor 49, which these primes can't make")
    expect run_command("3 --comma {each("3/3", "3^0")}")
      == refusal(2, "the comma is a unison, so there's nothing to erase")
    expect run_command("3 --comma {each("2/1", "2")}")
      == refusal(1, "2/1 doesn't vanish in any equal division of 5 to 200 steps")
  })
}

test "a comma gets the same answer and files, however it's written" with scenarios {
  comma = each("567/560", "'5^-1 7^0 3^4 2^-4'")
  names = ["x-12.scl", "x-12.mid", "x-12-pure.mid"]
  with_tool(() => {
    answer = run_command("3 5 7 --comma 81/80 --steps 12 --save x")
    files = names.map(name => read_file_bytes(name))
    for name in names { scenarios.remove_file(name) }
    expect run_command("3 5 7 --comma {comma} --steps 12 --save x") == answer
    expect answer.exit_code == 0 and names.map(name => read_file_bytes(name)) == files
  })
}

// ## --steps

test "--steps keeps to one division, even a repeat of a smaller one" with scenarios {
  with_tool(() => {
    expect run_command("3 5 --comma 81/80 --steps 24").stdout.contains("== 24 equal steps")
    expect run_command("3 5 --comma 81/80 --steps 22")
      == refusal(1, "81/80 doesn't vanish in 22 equal steps")
    unerased = run_command("3 --steps 13")
    expect unerased.exit_code == 1 and unerased.stdout.starts_with("Commas of 2 3,")
    expect unerased.stderr == "scales: none of these commas vanishes in 13 equal steps\n"
  })
}

// ## --max-chords

test "--max-chords limits the loop" with scenarios {
  with_tool(() => {
    expect run_command("3 5 --comma 81/80 --max-chords 4").exit_code == 0
    expect run_command("3 5 --comma 81/80 --max-chords 3")
      == refusal(1, "the loop would have 4 chords; raise --max-chords to see it")
  })
}

test "a loop that no memory could hold is refused, whatever --max-chords allows" with scenarios {
  length = each(1 << 48, 8_000_000_000_000_000_000)
  comma = "2^-{length} 3^{length} 5^-{length / 4}"
  with_tool(() => {
    expect run_command("3 5 --comma '{comma}' --max-chords {Int.max_value()}")
      == refusal(1, "the loop would have {length} chords, which is more than memory holds")
  })
}

test "the suggested comma fits --max-chords if any does, and a picked one is kept" with scenarios {
  table_text = """
    Commas of 2 3 5, simplest first

    #   cents  weighting  vanishes in  ratio        factors
    1  70.672          4  7 10 13      25/24        2^-3 3^-1 5^2
    2  21.506          4  12 19 31     81/80        2^-4 3^4 5^-1
    3  41.059          5  12 15 21     128/125      2^7 5^-3
    4  49.166          6  15 22 29     250/243      2 3^-5 5^3
    5  19.553          7  12 22 34     2048/2025    2^11 3^-4 5^-2
    6   8.107          8  53 87 140    15625/15552  2^-6 3^-5 5^6
    7   1.954          9  53 118 171   32805/32768  2^-15 3^8 5
    """
  too_long = refusal(1, "the loop would have 4 chords; raise --max-chords to see it")
  with_tool(() => {
    expect run_command("3 5 --to 9 --max-chords 4")
      == suggested(table_text, 2, run_command("3 5 --comma 81/80"))
    expect run_command("3 5 --to 9 --max-chords 3 --scales 1")
      == suggested(table_text, 3, run_command("3 5 --comma 128/125 --scales 1"))
    expect run_command("3 5 --to 9 --max-chords 1") == suggested(table_text, 2, too_long)
    expect run_command("3 5 --pick 2 --max-chords 3") == too_long
  })
}

test "the suggested comma fits the default --max-chords too" with scenarios {
  with_tool(() => {
    answer = run_command("3 11 --from 33 --to 37 --max-steps 5000 --scales 1")
    expect answer.stdout.contains("Tuning row 3.") and answer.stdout.contains("Loop of 933 chords")
  })
}

test "a loop of one chord is only suggested when no longer one fits" with scenarios {
  table_text = """
    Commas of 2 3 5 127, simplest first

    #   cents  weighting  vanishes in  ratio      factors
    1  70.672          4  7 10 13      25/24      2^-3 3^-1 5^2
    2  21.506          4  12 19 74     81/80      2^-4 3^4 5^-1
    3  98.153          4  5 6 8        127/120    2^-3 3^-1 5^-1 127
    4  27.480          5  12 15 21     127/125    5^-3 127
    5  13.578          4  12 15 19     128/127    2^7 127^-1
    6  49.166          6  15 22 29     250/243    2 3^-5 5^3
    7   5.974          7  12 87 99     2032/2025  2^4 3^-4 5^-2 127
    """
  (option, row, comma, length) = each(
    ("", 7, "2032/2025", "6 chords"),
    (" --max-chords 3", 4, "127/125", "3 chords"),
    (" --max-chords 1", 5, "128/127", "1 chord"),
  )
  with_tool(() => {
    tuned = run_command("3 5 127 --comma {comma} --scales 1")
    expect tuned.stdout.contains("Loop of {length}\n")
    expect run_command("3 5 127 --to 8 --scales 1{option}") == suggested(table_text, row, tuned)
    expect run_command("3 5 127 --to 8 --scales 1 --pick {row}") == tuned
  })
}

// ## --key

test "--key renames the notes of a named, suggested or picked comma" with scenarios {
  with_tool(() => {
    expect run_command("3 5 --comma 81/80 --steps 12 --key E") == printing(in_e)
    expect run_command("3 5 --comma 81/80 --steps 12 --key Db") == printing(in_d_flat)
    expect run_command("3 5 --comma 81/80 --key D") == printing(in_d)
    expect run_command("3 11 --comma 243/242 --steps 24 --key A#") == printing(in_a_sharp)
    expect run_command("3 5 7 --to 7 --key F") == printing(in_f)
    expect run_command("3 5 --pick 2 --key D") == printing(in_d)
  })
}

test "the key is C by default" with scenarios {
  with_tool(() => {
    expect run_command("3 5 7 --pick 10 --steps 22{each("", " --key C")}") == printing(in_c)
  })
}

test "--key takes only its seventeen notes, written exactly so" with scenarios {
  notes = "C C# Db D D# Eb E F F# Gb G G# Ab A A# Bb B"
  refused = refusal(2, "--key must be one of {notes} (see --help)")
  with_tool(() => {
    for note in notes.words() {
      expect run_command("3 5 --comma 81/80 --key {note}").stdout.contains(" 0.00  {note} ")
    }

    expect run_command("3 5 --key Cb") == refused
    expect run_command("3 5 --comma 81/80 --key bb") == refused
    for other in ["", "c", "DB", "E#", "Fb", "B#", "C##", "H", "D4", "E♭", "c_sharp", "0"] {
      expect run_command("3 5 --key={other}") == refused
    }

    expect run_command("--help").stdout.contains("--key NOTE")
  })
}

// ## --save and --times

// A run that prints what `arguments` do without --save, and then this summary.
fn saved(arguments: Str, summary: Str) -> CommandResult {
  CommandResult { stdout: "{run_command(arguments).stdout}\n{summary}\n" }
}

// One that prints just what they do without --save, and is then refused.
fn not_saved(arguments: Str, message: Str) -> CommandResult {
  CommandResult { ..refusal(1, message), stdout: run_command(arguments).stdout }
}

fn hear(path: Str) -> List<Heard> { player.listen(read_file_bytes(path) else panic("no {path}")) }

fn has_files(stem: Str) -> Bool {
  [".scl", ".mid", "-pure.mid"].any(ending => read_file_bytes("{stem}{ending}") is not none)
}

test "--save writes a scale, its loop and the pure loop" with scenarios {
  with_tool(() => {
    expect run_command("3 5 --comma 81/80 --steps 12 --save pump") == saved(
      "3 5 --comma 81/80 --steps 12",
      "Saved pump-12.scl, pump-12.mid and pump-12-pure.mid.\nThe pure loop ends 86.025 cents sharp.",
    )
    expect read_file("pump-12.scl") == """
      81/80 in 12 equal
      7
      200.00000
      400.00000
      500.00000
      700.00000
      900.00000
      1100.00000
      2/1

      """

    (tuned, pure) = (hear("pump-12.mid"), hear("pump-12-pure.mid"))
    expect chord_at(tuned, each(0, 4, 16)) == [-1200.0, 0.0, 400.0, 700.0]
    expect chord_at(tuned, 1) == [-500.0, 200.0, 700.0, 1100.0]
    expect tuned.filter(note => note.from == 0 and note.to > 1).map(note => note.key) == [67]
    expect is_close(chord_at(pure, 4), [-1178.49, 21.51, 407.82, 723.46])
    expect is_close(chord_at(pure, 16), [-1113.975, 86.025, 472.339, 787.98])
    expect chord_at(tuned, 17).is_empty() and chord_at(pure, 17).is_empty()

    expect run_command("3 5 --comma 128/125 --steps 12 --save pump")
      == not_saved("3 5 --comma 128/125 --steps 12", "can't save pump-12.scl: it already exists")
    expect hear("pump-12.mid") == tuned
  })
}

test "--save takes a folder that exists, and saves each printed scale" with scenarios {
  with_tool(() => {
    expect run_command("3 5 7 --to 7 --save out/seven")
      == not_saved("3 5 7 --to 7", "can't save out/seven-31.scl: no such file or folder")

    write_file("out/notes.txt", "ideas\n")
    summary = """
      Saved out/seven-31.scl, out/seven-31.mid and out/seven-31-pure.mid.
      Saved out/seven-46.scl, out/seven-46.mid and out/seven-46-pure.mid.
      The pure loop ends 137.948 cents sharp.
      """
    expect run_command("3 5 7 --to 7 --save out/seven --times 10") == saved("3 5 7 --to 7", summary)
    expect is_close(chord_at(hear("out/seven-46.mid"), 30), [-1200.0, 0.0, 391.3, 704.35])
    expect read_file("out/notes.txt") == "ideas\n"
  })
}

test "both saved loops move up with --key, and the Scala scale stays" with scenarios {
  with_tool(() => {
    expect run_command("3 5 --comma 81/80 --steps 31 --save c").exit_code == 0
    expect run_command("3 5 --comma 81/80 --steps 31 --key D --save d") == saved(
      "3 5 --comma 81/80 --steps 31 --key D",
      "Saved d-31.scl, d-31.mid and d-31-pure.mid.\nThe pure loop ends 86.025 cents sharp.",
    )
    expect is_close(chord_at(hear("d-31.mid"), 0), [-1000.0, 200.0, 587.1, 896.77])  // D F#-13 A-3
    expect read_file("d-31.scl") == read_file("c-31.scl")
    for ending in [".mid", "-pure.mid"] {
      expect hear("d-31{ending}")
        == hear("c-31{ending}").map(note => Heard { ..note, key: note.key + 2 })
    }
  })
}

test "--save needs a name, and --times needs --save and a count from 1 to 100" with scenarios {
  with_tool(() => {
    expect run_command("3 5 --comma 81/80 --times {each(2, 4)}")
      == refusal(2, "--times needs --save (see --help)")
    expect run_command("3 5 --save=") == refusal(2, "--save needs a name (see --help)")
    expect run_command("3 5 --save pump --times {each(0, 101)}").exit_code == 2
  })
}

test "a run that's refused without --save is refused in the same way with it" with scenarios {
  arguments = each("3 4", "3 --steps 13", "3 5 --comma 81/80 --max-chords 3")
  with_tool(() => {
    expect run_command("{arguments} --save pump") == run_command(arguments)
  })
}

test "a pure loop that leaves the keys is refused, ahead of a file that exists" with scenarios {
  with_tool(() => {
    loop_of = "3 5 --comma 25/24 --steps 7"
    too_far = not_saved(loop_of, "the pure loop would leave MIDI's keys, 0 to 127; lower --times")
    expect run_command("{loop_of} --save far --times 82") == too_far and not has_files("far-7")
    expect run_command("{loop_of} --save far --times 81") == saved(
      loop_of,
      "Saved far-7.scl, far-7.mid and far-7-pure.mid.\nThe pure loop ends 5724.467 cents sharp.",
    )
    expect run_command("{loop_of} --save far --times 82") == too_far
  })
}

test "in a higher key, a pure loop leaves the keys sooner going up, and later going down"
    with scenarios {
  (rising, falling) = ("3 5 --comma 25/24 --steps 7", "3 5 --comma 24/25 --steps 7")
  too_far = "the pure loop would leave MIDI's keys, 0 to 127; lower --times"
  with_tool(() => {
    expect run_command("{rising} --key B --save up --times 66")
      == not_saved("{rising} --key B", too_far)
    expect not has_files("up-7")
    expect run_command("{rising} --key B --save up --times 65").exit_code == 0

    expect run_command("{falling} --save down --times 80") == not_saved(falling, too_far)
    expect run_command("{falling} --key B --save down --times 80").exit_code == 0
  })
}

test "a file that exists is kept, and no other is saved" with scenarios {
  with_tool(() => {
    write_file("pump-31-pure.mid", "mine\n")
    expect run_command("3 5 --comma 81/80 --save pump")
      == not_saved("3 5 --comma 81/80", "can't save pump-31-pure.mid: it already exists")
    expect read_file("pump-31-pure.mid") == "mine\n" and read_file("pump-31.scl") is none
    expect not has_files("pump-19")

    expect run_command("3 5 --comma 80/81 --steps 19 --save pump --times 1") == saved(
      "3 5 --comma 80/81 --steps 19",
      "Saved pump-19.scl, pump-19.mid and pump-19-pure.mid.\nThe pure loop ends 21.506 cents flat.",
    )
  })
}

test "of two runs that save under one name at once, one is refused" with scenarios {
  with_tool(() => {
    scenarios.check_concurrent(
      "3 5 --comma 81/80 --steps 12 --save pump",
      "3 5 --comma 128/125 --steps 12 --save pump",
    )
  })
}
