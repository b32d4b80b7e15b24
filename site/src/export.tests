import ./samples { sample_sheet }

fn occurrences(text: Str, part: Str) -> Int { text.split_text(part).list().size - 1 }

test "a sixth pose starts a second beam" {
  var sheet = sample_sheet()
  expect occurrences(sheet_as_svg(sheet, false), Paint.beam.color) == 1
  study = copy sheet.entries[0].study
  sheet.deselect()
  sheet.put(study)
  expect occurrences(sheet_as_svg(sheet, false), Paint.beam.color) == 2
}

test "only the wobbling pose has an echo, and bones are there only if they're asked for" {
  expect occurrences(sheet_as_svg(sample_sheet(), false), "rotate(") == 1
  expect occurrences(sheet_as_svg(sample_sheet(), false), "joints") == 0
  expect occurrences(sheet_as_svg(sample_sheet(), true), "joints") == 5
}
