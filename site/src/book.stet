// The work that has been done so far.
import ./arcs { arc }
import ./line { Line }
import ./study { Study }

pub var current: Study? = Study(Line(arc(190.0, 75.0, bow: 60.0), :foot))

pub fn put(study: Study) { @current = study }
