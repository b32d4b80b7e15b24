import ./arcs { arc }
import ./drawing { Shapes }
import ./figure
import ./study { Study }
import ./line { Line }

view Page() {
  live study = Study(Line(arc(190.0, 75.0, bow: 60.0), :foot))

  <svg viewBox="-200 -220 400 230" role="img" aria-label="The gymnast">
    <Shapes shapes={figure.shapes(@study.pose)}/>
  </svg>
}
