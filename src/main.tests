// Helpers that run the real main on a simulated machine. Its tests are in command/, by subject.
import server/scenarios { CommandResult, read_file, read_file_bytes, run_command }

// The designs are in these files.
const names = ["a", "b", "c", "d"]

pub fn with_designs(texts: [Str], scene: fn()) {
  files = List.filled_by(texts.size, index => (names[index], texts[index].bytes))
  scenarios.run(main, autostart: false, files: files, scene)
}

pub fn saved(name: Str) -> List<u8> { read_file_bytes("out/{name}") else panic("it wasn't saved") }

pub fn saved_sheet() -> Text { saved("sheet.svg").utf8_lossy() }

// Runs one design alone, or the first against the others.
pub fn expect_list(texts: [Str], options: Str, list: Str) {
  with_designs(texts, () => {
    designs = names.first_items(texts.size).join(" --against ")
    expect run_command("{designs} -o out {options}")
      == CommandResult { exit_code: 0, stdout: "{list}\n" }
    expect read_file("out/hot-spots.txt") == "{list}\n"

    // A comparison's sheet names no spots, and numbers its remarks by the rows.
    if texts.size == 1 { expect_names_and_remarks_on_sheet(list) }
  })
}

// A remark has no columns, and a row's last one is the spot's name.
fn expect_names_and_remarks_on_sheet(list: Str) {
  page = saved_sheet().replace("&#39;", "'")
  for line in list.lines()[4..] {
    if line.split_text("  ").last() is some(words) { expect page.contains("{words}</text>") }
  }
}

pub fn expect_refusal(text: Str, options: Str, reason: Str) {
  with_designs([text], () => {
    expect run_command("a -o out {options}")
      == CommandResult { exit_code: 1, stderr: "fringes: a: {reason}\n" }
    expect read_file_bytes("out/fringes.ppm") is none
  })
}
