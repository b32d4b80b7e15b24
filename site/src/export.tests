import ./samples { sample_sheet }

fn occurrences(text: Str, part: Str) -> Int { text.split_text(part).list().size - 1 }

test "a sixth pose starts a second beam" {
  var sheet = sample_sheet()
  expect occurrences(sheet_as_svg(sheet, false), Paint.beam.color) == 1
  study = copy sheet.entries[0].study
  sheet.deselect()
  sheet.put(study)
  expect occurrences(sheet_as_svg(sheet, false), Paint.beam.color) == 2
}

test "only the wobbling pose has an echo, and bones are there only if they're asked for" {
  expect occurrences(sheet_as_svg(sample_sheet(), false), "rotate(") == 1
  expect occurrences(sheet_as_svg(sample_sheet(), false), "joints") == 0
  expect occurrences(sheet_as_svg(sample_sheet(), true), "joints") == 5
}

test "each pose's mark, caption and echo agree" {
  file = sheet_as_svg(sample_sheet(), false)
  pictures = file.split_text("</text></g>").list()
  for at, is_balanced in [true, true, true, true, false] {
    (word, color) = if is_balanced { ("Balanced", "#1d7a46") } else { ("Wobbling", "#c2183f") }
    expect pictures[at].ends_with(word)
    expect pictures[at].contains(`class="center" fill="` + color)
    expect pictures[at].contains("opacity='0.16' transform='rotate(9 17.3 0)'") != is_balanced
  }
}

test "only the Bridge has shares, with her foot's on the left" {
  pictures = sheet_as_svg(sample_sheet(), false).split_text("</text></g>").list()
  expect pictures[..5].map(picture => occurrences(picture, `class="share"`)) == [0, 0, 0, 2, 0]
  [_, foot, hand] = pictures[3].split_text(`class="share"`).list() else panic("there are two")
  expect foot.starts_with(` x="-6.15"`) and foot.contains(">33%<") and hand.contains(">67%<")
}
