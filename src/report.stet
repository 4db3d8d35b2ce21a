// Lays a plan out as text, for the operator to read.
import printf
import system
import ./candidates { Candidate }
import ./doubts { Doubts }
import ./kept
import ./planner { Plan }
import ./quoting
import ./rules { Rule }
import ./survey { Survey }

// A longer path pushes its own reason along, and not everyone's.
const widest_path_column = 56

// A point is the loss of one very old MiB of value 1.
const loss_per_hundredth_point = 1024

fn size_text(bytes: Int) -> Text { printf.format_size(bytes, :binary) }

fn exact_size_text(bytes: Int) -> Text {
  if bytes < 1024 { size_text(bytes) } else { "{size_text(bytes)} ({bytes.with_commas()} bytes)" }
}

fn points_text(hundredths: Int) -> Text {
  "{(hundredths / 100).with_commas()}.{(hundredths % 100).zero_pad(2)}"
}

fn loss_text(loss: Int) -> Text { points_text(loss.ceil_div(loss_per_hundredth_point)) }

fn path_text(survey: Survey, at: Size) -> Text { quoting.quote(survey.path_of(at)) }

fn reason_text(survey: Survey, candidate: Candidate) -> Text {
  link = candidate.link else return candidate.reason
  more = if link.has_more { " and more" } else { "" }
  "{candidate.reason}, hard-linked with {path_text(survey, link.node)}{more}, which must go too"
}

fn add_candidates(survey: Survey, plan: Plan, found: [Candidate], edit out: Text) {
  if found.is_empty() { return out.add("\nNothing is proposed for removal.\n") }

  var path_width = "PATH".size
  for candidate in found {
    path_width =
      max(path_width, min(path_text(survey, candidate.node).char_count(), widest_path_column))
  }

  loss_width = loss_text(plan.loss).size
  out.add("\n     FREES  {"LOSS".pad_start(loss_width)}  {"PATH".pad_end(path_width)}  REASON\n")
  for candidate in found {
    size = size_text(candidate.bytes).pad_start(10)
    loss = loss_text(candidate.loss).pad_start(loss_width)
    path = path_text(survey, candidate.node).pad_end(path_width)
    out.add("{size}  {loss}  {path}  {reason_text(survey, candidate)}\n")
  }
}

fn add_kept(survey: Survey, lists_paths: Bool, edit out: Text) {
  found = kept.explain(survey.tree, survey.retention.standings)
  if not found.totals.is_empty() { out.add("\nCan't be freed:\n") }
  for total in found.totals {
    cause = printf.replace_control_chars(total.cause.describe(survey.rules))
    files = total.files.with_noun("file", "files")
    out.add("{size_text(total.bytes).pad_start(10)}  {files}, {cause}\n")
  }

  if not lists_paths or found.paths.is_empty() { return }
  out.add("\nProtected:\n")
  for (at, cause) in found.paths {
    out.add(
      "  {path_text(survey, at)}  {printf.replace_control_chars(cause.describe(survey.rules))}\n"
    )
  }
}

// Names the first of the nodes, and counts any others.
fn first_path_text(survey: Survey, nodes: [Size]) -> Text? {
  first = path_text(survey, try nodes.first())
  if nodes.size > 1 { "{first} and {nodes.size - 1} more" } else { first }
}

fn add_doubts(survey: Survey, rule: Rule, doubts: Doubts, edit out: Text) {
  text = printf.replace_control_chars(rule.text)
  if doubts.matches_nothing { out.add("  line {rule.line} matches nothing: {text}\n") }
  for place in doubts.idle_choices {
    choice = printf.replace_control_chars(rule.choices[place].text)
    out.add("  line {rule.line} matches nothing for {choice}: {text}\n")
  }

  if first_path_text(survey, doubts.links) is some(links) {
    out.add("  line {rule.line} names a symbolic link, which isn't followed: {links}\n")
  }

  if first_path_text(survey, doubts.dateless) is some(dateless) {
    out.add("  line {rule.line} finds no date in: {dateless}\n")
  }
}

fn add_warnings(survey: Survey, edit out: Text) {
  var warnings = ""
  for index, rule in survey.rules {
    add_doubts(survey, rule, survey.retention.doubts[index], edit warnings)
  }

  for at, node in survey.tree.nodes {
    obstacle = node.obstacle else continue
    warnings.add("  {path_text(survey, at)} is left alone: {obstacle.reason}\n")
  }

  if not warnings.is_empty() { out.add("\nWarnings:\n{warnings}") }
}

fn certainty_text(loss: Int, floor: Int) -> Text {
  if floor == loss { return "the least possible" }
  "the least found; no plan can lose under {points_text(floor / loss_per_hundredth_point)}"
}

fn add_totals(survey: Survey, plan: Plan, target: Size, edit out: Text) {
  out.add("\nTarget:    {exact_size_text(target)}\n")
  out.add("Frees:     {exact_size_text(plan.removal.freed)}\n")
  out.add("Loss:      {loss_text(plan.loss)} points, {certainty_text(plan.loss, plan.floor)}\n")
  if plan.removal.shortfall > 0 {
    has_unread = survey.tree.nodes.any(node => node.obstacle == :unreadable)
    scope = if has_unread { " from what could be read" } else { "" }
    out.add("Shortfall: {exact_size_text(plan.removal.shortfall)}. No more can be freed{scope}.\n")
  }
}

pub fn text_of(survey: Survey, plan: Plan, target: Size, lists_protected: Bool) -> Text {
  proved require survey.bears_out(plan, target)

  var out =
    "Plan for {quoting.quote(system.raw_name_bytes(survey.folder))}. Nothing has been deleted.\n"
  add_candidates(survey, plan, survey.lines_of(plan), edit out)
  add_kept(survey, lists_protected, edit out)
  add_warnings(survey, edit out)
  add_totals(survey, plan, target, edit out)
  out
}

expect certainty_text(205_000, 204_799) == "the least found; no plan can lose under 1.99"
