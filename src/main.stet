// stonelist PATTERN WALL [--offset X Y] [--order KERF [--trim LENGTH] [--spare PERCENT]]
//
// Exits with 1 if the wall has bad joints, 2 if the input is refused, and 3 if output was lost.
import cli
import io
import system
import ./options { Options }
import ./report { Report }
import ./request { Request }
import ./results { Results }

fn main() -> u8 {
  options = cli.read<Options>("stonelist") catch e { return cli.report(e) }
  request = Request.read(options) catch bad {
    return io.report(2, "stonelist: {system.unquoted_line(bad.message)}")
  }

  results = Results(request)
  io.with_stdout(add => add(Report { request, results }.text())) catch e {
    return io.report(3, "stonelist: the output is incomplete: {e}")
  }

  if results.has_bad_joints() { 1 } else { 0 }
}
