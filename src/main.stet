// cleanup-plan FOLDER --free SIZE --rules FILE [--show-protected] [--paths]
//
// Prints which files and folders to give up to free that much space. It exits with 0 if the plan
// reaches the target, 1 if there's a shortfall, 2 if it can't make a plan or list its paths, and 3
// if output was lost.
import cli
import grants
import io
import settings
import system
import unix { Stderr }
import ./nanoseconds
import ./path_list
import ./quoting
import ./report
import ./rules { Rule }
import ./survey { Survey }
import ./tree { Tree, is_tree_of }
import ./walk { Walk }

// Nothing is ever deleted or changed. The walk's sandbox can only read too.
claim never uses files except [io.read_text, grants.readable, Walk.entries]

// Works out which files and folders to give up to free some space, with the least loss and within
// the retention rules. Nothing is deleted.
data Options {
  folder: cli.File,
  free: Target,          // how much space to win back, such as 500M or 1.5T (in powers of 1,024)
  rules: cli.File,       // the retention rules
  show_protected: Bool,  // also list what the rules protect
  paths: Bool,           // print just the plan's paths, one a line, and the rest to standard error
}

Options is cli.Cli {
  folder as "FOLDER", free as "-f --free SIZE", rules as "-r --rules FILE"
}

type Target { bytes: Size }

Target is Shown, FromText {
  misfit = "must be a size up to 64P, such as 500M or 1.5T"

  fn text(self) -> Text { "{@bytes}" }

  fn read(text: Str) -> Target? {
    Target { bytes: try Size.of(try settings.SizeBase.binary.parse_size(text)) }
  }
}

type Failure { message: LogLine }

fn read_rules(path: Path) -> List<Rule> {
  source = io.read_text(path) catch e { fail Failure { message: "{e}" } }
  rules.parse(source) catch e {
    fail Failure { message: "{path}: line {e.line}: {system.unquoted_line(e.message)}" }
  }
}

fn read_tree(folder: grants.Readable, name: Str) -> Tree {
  start = walk.start_of(name)
  entries = Walk.entries(folder, start) catch e {
    fail Failure { message: "can't walk {name}: {system.unquoted_line(e.message)}" }
  }

  Tree.build(start, entries) catch e { fail Failure { message: "{e}" } }
}

fn take_survey(options: Options) -> Survey {
  // The tree is that of the folder whose name begins each printed path.
  claim if succeeds {
    any Walk.entries(_, start) returned entries {
      start == walk.start_of(result.folder) and is_tree_of(result.tree, start, entries)
    }
  }

  // The rules come from all of the text that was read.
  claim if succeeds {
    any io.read_text(_, _) returned source {
      any rules.parse(text) returned parsed { text == source and identical(result.rules, parsed) }
    }
  }

  claim if succeeds {
    last Clock.now() returned now and result.now == nanoseconds.of(now)
  }

  all_rules = read_rules(options.rules.path())
  folder = options.folder.text()
  found = read_tree(grants.readable(options.folder.path()), folder)

  // The time is read after the walk, so that a file written meanwhile isn't dated in the future.
  Survey.new(folder, found, all_rules, nanoseconds.of(Clock.now()))
}

fn main() -> u8 {
  // A report is of the survey that was taken, for the target that was asked for.
  claim before report.text_of(reported, _, wanted, _) {
    any take_survey(asked) returned taken {
      identical(reported, taken) and wanted == asked.free.bytes
    }
  }

  // There's one plan, which goes only by the survey and the target, so --paths can't change it.
  claim Survey.plan.calls.size <= 1
  claim before Survey.plan(planned, wanted) {
    any take_survey(asked) returned taken {
      identical(planned, taken) and wanted == asked.free.bytes
    }
  }

  claim before report.text_of(_, shown, _, _) {
    last Survey.plan returned chosen and identical(shown, chosen)
  }

  // A list is of the plan that the operator reads.
  claim before path_list.of(listed, listed_plan) {
    any report.text_of(reported, shown, _, _) returned _ {
      identical(listed, reported) and identical(listed_plan, shown)
    }
  }

  // With --paths, all that's written to standard output is the whole list, once.
  claim io.write_stdout.calls.size <= 1
  claim before io.write_stdout(written) {
    every cli.read<Options>(_, _, _, _, _) returned asked {
      if asked.paths { last path_list.of returned whole and written == whole }
    }
  }

  options = cli.read<Options>("cleanup-plan", reject_repeats: true) catch e { return cli.report(e) }
  survey = take_survey(options) catch e { return io.report(2, "cleanup-plan: {e.message}") }
  target = options.free.bytes
  plan = survey.plan(target)
  text = report.text_of(survey, plan, target, options.show_protected)
  if options.paths {
    list = path_list.of(survey, plan) catch e {
      io.print_error("cleanup-plan: can't list a path with a line feed: {quoting.quote(e.path)}")
      return 2
    }

    // The text goes first, so that there's never a list without the whole plan to read.
    if Stderr.write(text) is :failed(_) {
      return io.report(3, "cleanup-plan: the plan is incomplete, so there's no list")
    }

    io.write_stdout(list) catch e {
      return io.report(3, "cleanup-plan: the list is incomplete: {e}")
    }
  } else {
    io.write_stdout(text) catch e {
      return io.report(3, "cleanup-plan: the plan is incomplete: {e}")
    }
  }

  if plan.removal.shortfall > 0 { 1 } else { 0 }
}
