// goldloop [--fix | --print-fixed] [FILE]
//
// Reads a game's rules, and prints either an exploit or item values which prove that there's none.
// It can also change the game's amounts so as to close every loop.
import cli
import io
import system
import ./fix
import ./notation
import ./report
import ./search { Verdict }

// Searches a game's recipes for a loop that creates goods from nothing. Exits with 0 if there's
// none, 1 if there's an exploit, 2 if the input is wrong, and 3 if the output was lost.
//
// A fix closes every loop, under every legal choice of perks. It changes only the amounts that
// `adjust` lines match, in whole steps, and no further than they say. Yields may only fall and
// costs only rise, and a limit of zero pins an amount. The last line that matches an amount
// decides, and what's listed first is given up first. With no such line, every yield of a `sell`
// action may fall to 0. Either option exits with 0 if the game is clean or can be fixed, and 1 if
// no fix is found. Neither writes a file, and they can't be given together.
//
// An `adjust` line may end with `; multiples of N`, where N is a whole number that's at least 1.
// If a fix changes one of that line's amounts, the new number is a multiple of N, which may be 0.
// An amount that it doesn't change keeps its written number, round or not.
//
// The file, or standard input if there's none, has lines like these:
//
// items gold, ore, ring, anvil
// tags jewelry
// buy ore: 4 gold -> 1 ore
// craft ring [jewelry]: 3 ore -> 1 ring; needs 1 anvil
// sell ring [jewelry]: 1 ring -> 11 gold
// perk Haggler: sell yields +15% gold; buy costs -5%
// perk Jeweler: craft [jewelry] costs -1 ore
// exclusive Haggler, Jeweler
// round yields nearest
// adjust sell yields -25% gold
// adjust buy costs +10; multiples of 5
data Options {
  file: cli.FileOrDash?,
  fix: Bool,          // list the changes of a fix, and then the verdict
  print_fixed: Bool,  // print the file with that fix made, and every other byte as it was
} where not (fix and print_fixed), "--fix and --print-fixed can't be given together"

Options is cli.Cli { file as "FILE" }

table Exit    | code: u8 {
  clean       | 0
  exploit     | 1
  bad_input   | 2
  output_lost | 3
}

fn complain(exit: Exit, message: Str) -> u8 {
  io.report(exit.code, "goldloop: {system.unquoted_line(message)}")
}

fn main() -> u8 {
  options = cli.read<Options>("goldloop") catch e { return cli.report(e) }
  input = io.reader_or_stdin(options.file?.path()).read_all() catch e {
    return complain(:bad_input, "{e}")
  }

  game = notation.read(input) catch mistake {
    place = mistake.line.map(number => "line {number}: ") else ""
    return complain(:bad_input, "{place}{mistake.message}")
  }

  if not options.fix and not options.print_fixed {
    verdict = search.judge(game)
    return finish(report.write(game, verdict), verdict)
  }

  mended = fix.mend(input, game)
  if options.fix {
    return finish(report.write_fix(game, mended), mended.draft.verdict)
  }

  match mended.outcome {
    :already_clean | :fixed => finish(mended.draft.file, mended.draft.verdict)
    :ruled_out => complain(:exploit, "no fix is within the limits")
    :in_doubt => complain(:exploit, "no fix was found, but a smaller change might do")
  }
}

fn finish(output: [u8], verdict: Verdict) -> u8 {
  io.with_stdout(print => print(output)) catch e {
    return complain(:output_lost, "the output is incomplete: {e.text()}")
  }

  match verdict {
    :exploit(_) => Exit.exploit.code
    :clean(_) => Exit.clean.code
  }
}
