// stonelist PATTERN WALL [--offset X Y] [--order KERF [--trim LENGTH] [--spare PERCENT]]
//
// Exits with 1 if the wall has bad joints, 2 if the input is refused, and 3 if output was lost.
import cli
import io
import system
import ./layout { Layout }
import ./offset { best_offset }
import ./options { Options }
import ./report { OffsetSource, Report }
import ./request { Request }

fn plan(request: Request) -> Report {
  (pattern, wall) = (request.pattern, request.wall)
  (start, source) = match request.offset {
    some(point) => (point, OffsetSource.given)
    none => (best_offset(pattern, wall), OffsetSource.best)
  }

  Report(request.units, pattern, wall, Layout(pattern, wall, start), source, request.terms)
}

fn main() -> u8 {
  options = cli.read<Options>("stonelist") catch e { return cli.report(e) }
  request = Request.read(options) catch bad {
    return io.report(2, "stonelist: {system.unquoted_line(bad.message)}")
  }

  planned = plan(request)
  io.with_stdout(add => add(planned.text())) catch e {
    return io.report(3, "stonelist: the output is incomplete: {e}")
  }

  if planned.has_bad_joints() { 1 } else { 0 }
}
