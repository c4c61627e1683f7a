// Gathers the samples that a model is trained on, from the lines that list them.
import ./web_address

pub type Samples {
  pub readonly all: List<List<u8>>,
  line_count: Int,
  suspect_lines: List<Int>,  // The numbers of the lines whose samples aren't web addresses.
}
  claim every sample in @all { is_bare(sample) }

// Whether there's some text, with no space or tab at either end.
pub spec fn is_bare(sample: [u8]) -> Bool {
  sample.size > 0 and sample[0] is not ' ' | '\t' and sample[sample.size - 1] is not ' ' | '\t'
}

const blanks = ascii_set(" \t")

pub fn Samples.new() -> Samples { Samples { all: [], line_count: 0, suspect_lines: [] } }

pub fn Samples.add_line(edit self, line: [u8]) {
  @line_count += 1
  sample = line.trim_chars(blanks)
  if sample.is_empty() { return }
  if web_address.parse(sample) is none { @suspect_lines.push(@line_count) }
  @all.push(copy sample)
}

// Samples that aren't web addresses suggest a file in the wrong form, which makes a poor model.
pub fn Samples.warning(self) -> Text? {
  first = try @suspect_lines.first()
  lines = if @suspect_lines.size == 1 { "1 line has" } else { "{@suspect_lines.size} lines have" }
  "{lines} a sample that isn't a web address, starting at line {first}"
}
