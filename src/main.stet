// goldloop [FILE]
//
// Reads a game's rules, and prints either an exploit or item values which prove that there's none.
import cli
import io
import system
import ./notation
import ./report
import ./search

// Searches a game's recipes for a loop that creates goods from nothing. Exits with 0 if there's
// none, 1 if there's an exploit, 2 if the input is wrong, and 3 if the output was lost.
//
// The file, or standard input if there's none, has lines like these:
//
// items gold, ore, ring, anvil
// tags jewelry
// buy ore: 4 gold -> 1 ore
// craft ring [jewelry]: 3 ore -> 1 ring; needs 1 anvil
// sell ring [jewelry]: 1 ring -> 11 gold
// perk Haggler: sell yields +15% gold; buy costs -5%
// perk Jeweler: craft [jewelry] costs -1 ore
// exclusive Haggler, Jeweler
// round yields nearest
data Options { file: cli.FileOrDash? }

Options is cli.Cli { file as "FILE" }

table Exit    | code: u8 {
  clean       | 0
  exploit     | 1
  bad_input   | 2
  output_lost | 3
}

fn complain(exit: Exit, message: Str) -> u8 {
  io.report(exit.code, "goldloop: {system.unquoted_line(message)}")
}

fn main() -> u8 {
  options = cli.read<Options>("goldloop") catch e { return cli.report(e) }
  input = io.reader_or_stdin(options.file?.path()).read_all() catch e {
    return complain(:bad_input, "{e}")
  }

  game = notation.read(input) catch mistake {
    place = mistake.line.map(number => "line {number}: ") else ""
    return complain(:bad_input, "{place}{mistake.message}")
  }

  verdict = search.judge(game)
  io.with_stdout(print => print(report.write(game, verdict))) catch e {
    return complain(:output_lost, "the output is incomplete: {e.text()}")
  }

  match verdict {
    :exploit(_) => Exit.exploit.code
    :clean(_) => Exit.clean.code
  }
}
