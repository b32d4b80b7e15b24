import ./samples { sample_sheet }

fn ids(sheet: Sheet) -> List<Int> { sheet.entries.map(entry => entry.id) }

test "the open pose stays open while others move or go" {
  var sheet = sample_sheet()
  sheet.select(2)
  sheet.move(0, 3)
  expect ids(sheet) == [1, 2, 3, 0, 4] and sheet.open == 1
  sheet.remove(1)
  expect ids(sheet) == [2, 3, 0, 4] and sheet.open == 0
}

test "after the open pose is removed, the next one is added at the end" {
  var sheet = sample_sheet()
  study = copy sheet.entries[0].study
  sheet.remove(0)
  sheet.remove(0)
  expect sheet.current() is none
  sheet.put(study)
  sheet.put(study)
  expect ids(sheet) == [1, 2, 3, 4, 0] and sheet.current() == study
}
