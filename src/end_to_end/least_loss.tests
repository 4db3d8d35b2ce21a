// Which plan is chosen, and whether it's said to be the best.
import ../main { run }
import ../samples { Sample, link }
import ../walk { Entry }
import ./volumes { new_files, walk_of }

// A folder with logs of 1 MiB and an image of 1 GiB, and hard-linked copies of it.
fn work_with_snapshots(log_count: Int, snapshot_count: Int) -> List<Entry> {
  folders = ["work"] + List.filled_by(snapshot_count, number => "snap{number}")
  walk_of(folders.flat_map(folder => {
    logs = List.filled_by(log_count, log => {
      link("{folder}/{log}.log", 1024, u64(log + 2), u64(folders.size))
    })

    logs + [link("{folder}/disk.img", 1024 * 1024, 1, u64(folders.size))]
  }))
}

test "a linked snapshot goes with 20 logs, and not with the disk image" {
  ran = run(work_with_snapshots(30, 1), "whole snap*", "--free 20M --paths")
  expect ran.exit_code == 0
  expect ran.err.contains("Loss:      4,009.97 points")
  listed = ran.out.lines().map(line => copy line)
  expect listed[0] == "v/snap0/" and listed.size == 21
  expect listed[1..].all(path => path.ends_with(".log"))
}

test "the disk image is spared whenever the logs can reach the target" {
  (log_count, snapshot_count) = each((30, 1), (30, 3), (30, 25), (1000, 1), (1000, 3))
  mib = each(1, 17, log_count * 2 / 3, log_count)
  entries = work_with_snapshots(log_count, snapshot_count)
  ran = run(entries, "whole snap*", "--free {mib}M --paths")
  expect ran.exit_code == 0
  expect not ran.out.contains("disk.img")
  expect ran.out.count("\n") == snapshot_count + mib
}

test "a plan that the search isn't sure of doesn't say that it's the least" {
  // Each of 40 snapshots shares a file with the next, which is too many to try every set of.
  var files = List<Sample>()
  for at in 0..39 {
    for snapshot in [at, at + 1] {
      files.push(link("s{snapshot}/{at}", 4 + at % 7 * 4, u64(at), 2))
    }
  }

  ran = run(walk_of(files), "whole s*", "--free 201K")
  expect ran.exit_code == 0
  expect ran.out.contains(" points, the least found; no plan can lose under ")
}

test "of two equal plans, it's always the same one that's chosen" {
  entries = new_files("a/1 a/2 a/3 b/1 b/2 c/1 c/2")
  ran = run(entries, "whole /*\n", "--free 16K")
  expect ran.exit_code == 0
  expect ran.out == """
    Plan for v. Nothing has been deleted.

         FREES  LOSS  PATH  REASON
       8.0 KiB  1.96  v/b/  all or nothing (line 1), 2 files, default value, newest 0 days old
       8.0 KiB  1.96  v/c/  all or nothing (line 1), 2 files, default value, newest 0 days old

    Target:    16.0 KiB (16,384 bytes)
    Frees:     16.0 KiB (16,384 bytes)
    Loss:      3.91 points, the least possible

    """
}

test "the last value that applies to a file is the one that it loses" {
  entries = new_files("scratch/a.log scratch/b.db work/c")
  ran = run(entries, "value 900 scratch\nvalue 1 scratch\nvalue 5 *.db\n", "--free 8K")
  expect ran.exit_code == 0
  expect ran.out == """
    Plan for v. Nothing has been deleted.

         FREES  LOSS  PATH        REASON
       8.0 KiB  0.06  v/scratch/  everything in it goes, 2 files, values 1 to 5, newest 0 days old

    Target:    8.0 KiB (8,192 bytes)
    Frees:     8.0 KiB (8,192 bytes)
    Loss:      0.06 points, the least possible

    """
}
