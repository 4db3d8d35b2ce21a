// cleanup-plan FOLDER
import cli
import grants
import io
import ./tree { Tree }
import ./walk { Walk }

// Counts the entries in a folder.
data Options { folder: cli.File }

Options is cli.Cli { folder as "FOLDER" }

fn main() -> u8 {
  options = cli.read<Options>("cleanup-plan") catch e { return cli.report(e) }
  start = walk.start_of(options.folder.text())
  entries = Walk.entries(grants.readable(options.folder.path()), start) catch e {
    return io.report(2, "cleanup-plan: can't walk {options.folder}: {e}")
  }

  tree = Tree.build(start, entries) catch e { return io.report(2, "cleanup-plan: {e}") }

  Console.print("{tree.nodes.size} entries")
  0
}
