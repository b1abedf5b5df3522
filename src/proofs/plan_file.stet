// Why a text that's written a line at a time reads back as those lines.
part of plan_file

spec fn has_whole_lines(text: [u8]) -> Bool { text.size == 0 or text[text.size - 1] == '\n' }

spec fn is_one_line(line: [u8]) -> Bool {
  every byte in line { byte != '\n' and byte != '\r' }
}

proof fn line_reads_back(text: [u8], line: [u8]) {
  require has_whole_lines(text), is_one_line(line)
  decreases text.size
  claim (text + line + "\n").line_list() == text.line_list() + [line]

  longer = text + line + "\n"
  if text.size == 0 {
    prove longer.find_or_end('\n') == line.size
  } else {
    end = text.find_or_end('\n')
    prove longer.find_or_end('\n') == end
    prove longer[end + 1..] == text[end + 1..] + line + "\n"
    line_reads_back(text[end + 1..], line)
  }
}
