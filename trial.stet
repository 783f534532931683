// Which patterns of shedding a study tries.

import ./physics/pylon { Pylon }

// The spans from `start` up to `end`, not including `end`. They run between those two pylons.
pub data SpanRange { start: Int = 0, end: Int = 0 }

// A trial sheds all of `spans`, except for those in `kept`. If it sheds nothing, it's all zeros.
pub data Trial { spans: SpanRange = SpanRange {}, kept: SpanRange = SpanRange {} }

pub const no_shedding = Trial {}

// Whether this span is in the trial's list to shed.
export fn Trial.sheds(self, span: Int) -> Bool { @spans.has(span) and not @kept.has(span) }

fn SpanRange.has(self, span: Int) -> Bool { @start <= span < @end }

// Returns the spans from each anchor to the next.
pub fn sections_of(pylons: [Pylon]) -> List<SpanRange> {
  claim every section in result { is_section(section, pylons) }
  claim every end in 1..pylons.size {
    if pylons[end].insulator_length == 0.0 {
      any section in result { section.end == end }
    }
  }

  var sections = List<SpanRange>(), start = 0
  for end in 1..pylons.size {
    if pylons[end].is_anchor() {
      sections.push(SpanRange { start, end })
      start = end
    }
  }

  sections
}

spec fn is_section(spans: SpanRange, pylons: [Pylon]) -> Bool {
  0 <= spans.start < spans.end < pylons.size
    and (spans.start == 0 or pylons[spans.start].insulator_length == 0.0)
    and pylons[spans.end].insulator_length == 0.0
    and every i in spans.start + 1..spans.end { pylons[i].insulator_length != 0.0 }
}

// Each group has two trials: it sheds, or the rest of its section does.
pub fn trials_in(section: SpanRange) -> List<Trial> {
  claim every group: SpanRange {
    if is_group(group, section) {
      result.has(Trial { spans: group }) and result.has(Trial { spans: section, kept: group })
    }
  }

  groups = groups_in(section)
  groups.map(spans => Trial { spans }) + groups.map(kept => Trial { spans: section, kept })
}

spec fn is_group(group: SpanRange, section: SpanRange) -> Bool {
  section.start <= group.start < group.end <= section.end
    and (group.end - group.start <= 2 or group.start == section.start)
}

// Returns each span, each two neighbors, and each longer run that begins with the section's first.
fn groups_in(section: SpanRange) -> List<SpanRange> {
  claim every group: SpanRange {
    if is_group(group, section) { result.has(group) }
  }

  var groups = List<SpanRange>()
  for last in section.start..section.end {
    end = last + 1
    groups.push(SpanRange { start: last, end })
    if last > section.start {
      groups.push(SpanRange { start: last - 1, end })
      if last - 1 > section.start { groups.push(SpanRange { start: section.start, end }) }
    }
  }

  groups
}
