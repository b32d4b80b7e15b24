// The sheet that a first visit finds.
import ./aim { Grip }
import ./arcs { arc }
import ./line { Line }
import ./point { Point }
import ./sheet { Sheet }
import ./study { Study }

pub fn sample_sheet() -> Sheet {
  var sheet = Sheet()
  studies = [
    Study(Line(arc(195.0, 76.0, bow: 70.0), :foot)),
    attitude(),
    Study(Line(arc(120.0, 100.0, bow: -40.0), :hand)),
    Study(Line(arc(190.0, 90.0, bow: -180.0), :foot)),
    Study(Line(arc(190.0, 68.0, bow: -25.0), :foot)),
  ]
  for study in studies {
    sheet.deselect()
    sheet.put(study)
  }

  sheet.select(0)
  sheet
}

fn attitude() -> Study {
  var study = Study(Line(arc(190.0, 108.0, bow: -12.0, wave: -36.0), :foot))
  stroke = arc(95.0, 185.0, bow: -110.0, from: Point(0.0, 85.0))
  study.direct(Grip { limb: :near_leg, hold: :root }, stroke)
  study
}
