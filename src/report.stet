// Plans from a survey of the folder, and writes the plan out for the operator.
import printf
import system
import ./candidates { Candidate, cover_exactly }
import ./doubts { Doubts }
import ./kept
import ./planner { Plan }
import ./policy { is_protected, keeps_rules }
import ./quoting
import ./retention { Retention, are_all_doubts, follow_rules }
import ./rules { Rule }
import ./safety { is_allowed, marks_are_rules, space_freed }
import ./tree { Tree, takes }

// A longer path pushes its own reason along, and not everyone's.
const widest_path_column = 56

// A point is the loss of one very old MiB of value 1.
const loss_per_hundredth_point = 1024

// What a plan was made from. `folder` is as the operator named it.
pub type Survey {
  pub readonly folder: Text,
  pub readonly tree: Tree,
  pub readonly rules: List<Rule>,
  pub readonly now: i128,
  retention: Retention,
}
  claim follow_rules(@tree, @rules, @now, @retention.standings)
  claim are_all_doubts(@tree, @rules, @retention.doubts)

pub fn Survey.new(
  take folder: Text,
  take tree: Tree,
  take all_rules: List<Rule>,
  now: i128,
) -> Survey {
  applied = retention.apply(tree, all_rules, now)
  Survey { folder, tree, rules: all_rules, now, retention: applied }
}

pub spec fn Survey.permits(self, gone: [Bool]) -> Bool { keeps_rules(@tree, @rules, @now, gone) }

// The plan keeps the rules and frees what it promises. It only falls short if every plan would.
pub spec fn Survey.bears_out(self, plan: Plan, target: Int) -> Bool {
  removal = plan.removal
  @permits(removal.gone)
    and removal.freed == space_freed(@tree, removal.gone)
    and removal.shortfall == max(target - removal.freed, 0)
    and (removal.shortfall == 0 or every other: List<Bool> {
      if @permits(other) { space_freed(@tree, other) <= removal.freed }
    })
}

pub fn Survey.plan(self, target: Size) -> Plan {
  claim @bears_out(result, target)

  prove every gone: List<Bool> {
    @permits(gone) == is_allowed(@tree, @retention.standings, gone)
  } by {
    marks_are_rules(@tree, @rules, @now, @retention.standings, gone)
  }

  planner.plan(@tree, @retention.standings, target)
}

// Returns what the plan's lines say.
fn Survey.lines_of(self, plan: Plan) -> List<Candidate> {
  proved require @permits(plan.removal.gone),
    plan.removal.freed == space_freed(@tree, plan.removal.gone)
  claim cover_exactly(@tree, plan.removal.gone, result.map(line => line.node))
  claim result.sum(line => line.bytes) == plan.removal.freed

  // Removing a line's path never takes something protected with it.
  claim every line in result {
    every at, node in @tree.nodes {
      if takes(@tree.nodes[line.node].path, node.path) { not is_protected(@tree, @rules, @now, at) }
    }
  }

  proof marks_are_rules(@tree, @rules, @now, @retention.standings, plan.removal.gone)
  candidates.list(@tree, @rules, @retention.standings, plan.removal.gone)
}

fn size_text(bytes: Int) -> Text { printf.format_size(bytes, :binary) }

fn exact_size_text(bytes: Int) -> Text {
  if bytes < 1024 { size_text(bytes) } else { "{size_text(bytes)} ({bytes.with_commas()} bytes)" }
}

fn points_text(hundredths: Int) -> Text {
  "{(hundredths / 100).with_commas()}.{(hundredths % 100).zero_pad(2)}"
}

fn loss_text(loss: Int) -> Text { points_text(loss.ceil_div(loss_per_hundredth_point)) }

// The path begins with the folder, so that it's right from where the program was run.
spec fn Survey.full_path(self, at: Int) -> [u8] {
  node = @tree.nodes.get(at) else return []
  path = system.raw_name_bytes(@folder.trim_suffix("/")) + ['/'] + node.path
  if node.kind == :folder { path + ['/'] } else { path }
}

fn Survey.path_of(self, at: Size) -> List<u8> {
  claim result == @full_path(at)

  node = @tree.nodes[at]
  folder = system.raw_name_bytes(@folder.trim_suffix("/"))
  concat([folder, "/", node.path, if node.kind == :folder { "/" } else { "" }])
}

fn Survey.path_text(self, at: Size) -> Text { quoting.quote(@path_of(at)) }

fn Survey.reason_text(self, candidate: Candidate) -> Text {
  link = candidate.link else return candidate.reason
  more = if link.has_more { " and more" } else { "" }
  "{candidate.reason}, hard-linked with {@path_text(link.node)}{more}, which must go too"
}

fn Survey.add_candidates(self, plan: Plan, found: [Candidate], edit out: Text) {
  if found.is_empty() { return out.add("\nNothing is proposed for removal.\n") }

  var path_width = "PATH".size
  for candidate in found {
    path_width = max(path_width, min(@path_text(candidate.node).char_count(), widest_path_column))
  }

  loss_width = loss_text(plan.loss).size
  out.add("\n     FREES  {"LOSS".pad_start(loss_width)}  {"PATH".pad_end(path_width)}  REASON\n")
  for candidate in found {
    size = size_text(candidate.bytes).pad_start(10)
    loss = loss_text(candidate.loss).pad_start(loss_width)
    path = @path_text(candidate.node).pad_end(path_width)
    out.add("{size}  {loss}  {path}  {@reason_text(candidate)}\n")
  }
}

fn Survey.add_kept(self, lists_paths: Bool, edit out: Text) {
  found = kept.explain(@tree, @retention.standings)
  if not found.totals.is_empty() { out.add("\nCan't be freed:\n") }
  for total in found.totals {
    cause = printf.replace_control_chars(total.cause.describe(@rules))
    files = total.files.with_noun("file", "files")
    out.add("{size_text(total.bytes).pad_start(10)}  {files}, {cause}\n")
  }

  if not lists_paths or found.paths.is_empty() { return }
  out.add("\nProtected:\n")
  for (at, cause) in found.paths {
    out.add("  {@path_text(at)}  {printf.replace_control_chars(cause.describe(@rules))}\n")
  }
}

// Names the first of the nodes, and counts any others.
fn Survey.first_path_text(self, nodes: [Size]) -> Text? {
  first = @path_text(try nodes.first())
  if nodes.size > 1 { "{first} and {nodes.size - 1} more" } else { first }
}

fn Survey.add_doubts(self, rule: Rule, doubts: Doubts, edit out: Text) {
  text = printf.replace_control_chars(rule.text)
  if doubts.matches_nothing { out.add("  line {rule.line} matches nothing: {text}\n") }
  for place in doubts.idle_choices {
    choice = printf.replace_control_chars(rule.choices[place].text)
    out.add("  line {rule.line} matches nothing for {choice}: {text}\n")
  }

  if @first_path_text(doubts.links) is some(links) {
    out.add("  line {rule.line} names a symbolic link, which isn't followed: {links}\n")
  }

  if @first_path_text(doubts.dateless) is some(dateless) {
    out.add("  line {rule.line} finds no date in: {dateless}\n")
  }
}

fn Survey.add_warnings(self, edit out: Text) {
  var warnings = ""
  for index, rule in @rules { @add_doubts(rule, @retention.doubts[index], edit warnings) }

  for at, node in @tree.nodes {
    obstacle = node.obstacle else continue
    warnings.add("  {@path_text(at)} is left alone: {obstacle.reason}\n")
  }

  if not warnings.is_empty() { out.add("\nWarnings:\n{warnings}") }
}

fn certainty_text(loss: Int, floor: Int) -> Text {
  if floor == loss { return "the least possible" }
  "the least found; no plan can lose under {points_text(floor / loss_per_hundredth_point)}"
}

fn Survey.add_totals(self, plan: Plan, target: Size, edit out: Text) {
  out.add("\nTarget:    {exact_size_text(target)}\n")
  out.add("Frees:     {exact_size_text(plan.removal.freed)}\n")
  out.add("Loss:      {loss_text(plan.loss)} points, {certainty_text(plan.loss, plan.floor)}\n")
  if plan.removal.shortfall > 0 {
    has_unread = @tree.nodes.any(node => node.obstacle == :unreadable)
    scope = if has_unread { " from what could be read" } else { "" }
    out.add("Shortfall: {exact_size_text(plan.removal.shortfall)}. No more can be freed{scope}.\n")
  }
}

pub fn Survey.report(self, plan: Plan, target: Size, lists_protected: Bool) -> Text {
  proved require @bears_out(plan, target)

  var out = "Plan for {quoting.quote(system.raw_name_bytes(@folder))}. Nothing has been deleted.\n"
  @add_candidates(plan, @lines_of(plan), edit out)
  @add_kept(lists_protected, edit out)
  @add_warnings(edit out)
  @add_totals(plan, target, edit out)
  out
}

// A script would read this path as several, which could name something that has to stay.
pub data HasLineFeed { path: List<u8> }

// A line that's added after whole lines reads back as one more.
proof fn one_more_line(out: [u8], lines: [[u8]], line: [u8]) {
  require out.is_empty() or out.last() == '\n'
  require out.parts('\n') == lines + [[]], not line.has('\n')
  claim (out + line + ['\n']).parts('\n') == lines + [line] + [[]]

  if not out.is_empty() {
    earlier = out[..out.size - 1]
    prove out == earlier + ['\n']
  }
}

fn one_per_line(paths: [List<u8>]) -> List<u8> {
  claim fails == any path in paths { path.has('\n') }
  claim if succeeds { result.parts('\n') == paths + [[]] }

  var out = List<u8>()
  for at, path in paths {
    // The empty part is what follows the last line feed.
    invariant out.parts('\n') == paths[..at] + [[]]

    if path.has('\n') { fail HasLineFeed { path } }
    proof one_more_line(out, paths[..at], path)
    out.extend(path)
    out.push('\n')
  }

  out
}

// Returns the path of each of the plan's lines, byte for byte, with a line feed after each.
pub fn Survey.path_list(self, plan: Plan) -> List<u8> {
  proved require @permits(plan.removal.gone),
    plan.removal.freed == space_freed(@tree, plan.removal.gone)

  claim fails == any line in @lines_of(plan) { @full_path(line.node).has('\n') }

  // A script that cuts the list at line feeds reads the plan's paths, in order, and nothing else.
  claim if succeeds {
    result.parts('\n') == @lines_of(plan).map(line => @full_path(line.node)) + [[]]
  }

  one_per_line(@lines_of(plan).map(line => @path_of(line.node)))
}

expect certainty_text(205_000, 204_799) == "the least found; no plan can lose under 1.99"
