// Pictures are lists of shapes from back to front, so the page and a saved file draw the same
// thing.

pub table Paint | color: Literal {
  clear         | "none"
  skin          | "#e9b48f"
  shaded_skin   | "#cf9670"
  blush         | "#e59a7e"
  leotard       | "#1c6f86"
  sleeve        | "#318ea6"
  shaded_sleeve | "#175669"
  gold          | "#f0bf4c"
  hair          | "#3b2721"
  ink           | "#35261f"
  paper         | "#fffdf8"
  beam          | "#dcb482"
  chalk         | "#f0552ad9"
  crayon        | "#7a45d1d9"
  steady        | "#1d7a46"
  unsteady      | "#c2183f"
}

pub data Shape {
  name: Literal,
  path: Text,
  fill: Paint = :clear,
  stroke: Paint = :clear,
  width: F64 = 1.2,
}
