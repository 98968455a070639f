// How --best shows a file's name that isn't UTF-8.
import json
import system
import server/scenarios { run_command, write_file }
import ../main { with_tool }
import ./samples { start, win }

test "a byte that isn't UTF-8 in a file's name is shown as U+FFFD" with scenarios {
  file = system.decode_file_name(['a', 0xff, 'b'])
  format = each("", "--text")
  with_tool(() => {
    for (log, exit_code) in [([start, win], 0), ([win, win], 1)] {
      write_file(file, log.join("\n"))
      run = run_command("--best won {format} {file}")
      expect run.exit_code == exit_code and run.stdout.contains("a\u{fffd}b")
    }
  })
}

table NamePart | bytes: [u8]        | shown: Str {
  stray_byte   | [0xff]             | "\u{fffd}"
  cut_short    | [0xe2, 0x82]       | "\u{fffd}\u{fffd}"
  surrogate    | [0xed, 0xa0, 0x80] | "\u{fffd}\u{fffd}\u{fffd}"
  accent       | "é"                | "é"
  tab          | "\t"               | "\t"
  private_use  | "\u{10feff}"       | "\u{10feff}"
}

test "JSON has each character of a file's name, and U+FFFD for each other byte" with scenarios {
  (a, b) = (each(NamePart.all), each(NamePart.all))
  file = system.decode_file_name(concat([a.bytes, b.bytes]))
  with_tool(() => {
    for log in [start, win] {
      write_file(file, log)
      run = run_command("--best won '{file}'")
      expect json.parse(run.stdout).at("file").text() == "{a.shown}{b.shown}"
    }
  })
}
