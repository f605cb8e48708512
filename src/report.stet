// The lines that a run prints. Those for the files that were left out come last.
import ./findings { Finding }
import ./output_paths { Digest }

pub type Report {
  // A line for each finding so far.
  pub readonly text: Text = "",
  // The findings that each path has had a line for.
  reported: Map<Text, Set<Finding>> = Map(),
  // The line and the identity of each file that was left out, in order.
  left_out: Set<(Text, Identity)> = Set(),
}
  claim every method { @extends(old self) }

// What tells apart two files that get the same line. A skipped file's contents aren't compared, so
// it goes by its place among its container's files.
pub type Identity = digest(Digest) | position(Int)

pub fn Report.new() -> Report { Report {} }

// No line of `before` is lost.
pub spec fn Report.extends(self, before: Report) -> Bool {
  @text.starts_with(before.text) and every listed in before.left_out { @left_out.has(listed) }
}

pub spec fn lines(found: [Finding], path: Str) -> [u8] {
  found.flat_map(finding => finding.line(path).bytes)
}

spec fn Report.has_reported(self, path: Str, finding: Finding) -> Bool {
  @reported.get(path) is some(earlier) and earlier.has(finding)
}

// The lines for `found`, less any that `path` has had.
pub spec fn Report.new_lines(self, found: [Finding], path: Str) -> [u8] {
  earlier = @reported.get(path) else return lines(found, path)
  lines(found.filter(finding => not earlier.has(finding)), path)
}

// This is `before` with the lines `added`, and no more files were left out.
pub spec fn Report.has_gained(self, before: Report, added: [u8]) -> Bool {
  @text.bytes == before.text.bytes + added and identical(@left_out, before.left_out)
}

pub spec fn Report.lists_as_left_out(self, line: Str) -> Bool {
  any listed in @left_out { listed.0 == line }
}

// This is `before`, with a line at the end for a file that's left out, and no other.
pub spec fn Report.has_left_out(self, before: Report, line: Str) -> Bool {
  @text == before.text
    and @lists_as_left_out(line)
    and every listed in @left_out { listed.0 == line or before.left_out.has(listed) }
}

pub fn Report.add(edit self, path: Str, found: [Finding]) {
  claim @has_gained(old self, lines(found, path))

  // Only what was found counts as reported, and only for this path.
  claim every other: Text, finding: Finding {
    @has_reported(other, finding)
      == ((old self).has_reported(other, finding) or (other == path and found.has(finding)))
  }

  if found.is_empty() { return }
  @reported.get_or_insert(path, Set()).extend(found)
  for finding in found { @text.add(finding.line(path)) }
}

// For an equal copy of a file, which doesn't repeat a line.
pub fn Report.add_unreported(edit self, path: Str, found: [Finding]) {
  claim @has_gained(old self, (old self).new_lines(found, path))
  claim every other: Text, finding: Finding {
    @has_reported(other, finding)
      == ((old self).has_reported(other, finding) or (other == path and found.has(finding)))
  }

  earlier = @reported.get(path) else return @add(path, found)
  unreported = found.filter(finding => not earlier.has(finding))
  @add(path, unreported)
}

pub fn Report.leave_out(edit self, path: Str, why: Finding, identity: Identity) {
  claim @has_left_out(old self, why.line(path))
  claim identical(self, Report { ..old self, left_out: @left_out })

  @left_out.add((why.line(path), identity))
}

pub fn Report.whole(self) -> Text {
  claim result.starts_with(@text)
  claim every listed in @left_out { result.contains(listed.0) }

  var whole = @text
  for (line, _) in @left_out { whole.add(line) }
  whole
}
