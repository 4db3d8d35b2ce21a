// Lists a plan's paths for a script, as --paths prints them.
import ./planner { Plan }
import ./safety { space_freed }
import ./survey { Survey }

// A script would read this path as several, which could name something that has to stay.
pub data HasLineFeed { path: List<u8> }

// A line that's added after whole lines reads back as one more.
proof fn one_more_line(out: [u8], lines: [[u8]], line: [u8]) {
  require out.is_empty() or out.last() == '\n'
  require out.parts('\n') == lines + [[]], not line.has('\n')
  claim (out + line + ['\n']).parts('\n') == lines + [line] + [[]]

  if not out.is_empty() {
    earlier = out[..out.size - 1]
    prove out == earlier + ['\n']
  }
}

fn one_per_line(paths: [List<u8>]) -> List<u8> {
  claim fails == any path in paths { path.has('\n') }
  claim if succeeds { result.parts('\n') == paths + [[]] }

  var out = List<u8>()
  for at, path in paths {
    // The empty part is what follows the last line feed.
    invariant out.parts('\n') == paths[..at] + [[]]

    if path.has('\n') { fail HasLineFeed { path } }
    proof one_more_line(out, paths[..at], path)
    out.extend(path)
    out.push('\n')
  }

  out
}

// Returns the path of each of the plan's lines, byte for byte, with a line feed after each.
pub fn of(survey: Survey, plan: Plan) -> List<u8> {
  proved require survey.permits(plan.removal.gone),
    plan.removal.freed == space_freed(survey.tree, plan.removal.gone)

  claim fails == any line in survey.lines_of(plan) { survey.full_path(line.node).has('\n') }

  // A script that cuts the list at line feeds reads the plan's paths, in order, and nothing else.
  claim if succeeds {
    result.parts('\n') == survey.lines_of(plan).map(line => survey.full_path(line.node)) + [[]]
  }

  one_per_line(survey.lines_of(plan).map(line => survey.path_of(line.node)))
}
