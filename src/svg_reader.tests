// Reads back the shapes that svg.stet writes, one to a line, for the tests of the chart's panels.
import colors { Color }

pub fn attribute(shape: Str, name: Str) -> Text {
  (_, some(rest)) = shape.cut_text(" {name}=\"") else panic("the shape has that attribute")
  rest.cut('"').0
}

pub fn number_in(shape: Str, name: Str) -> F64 { number(attribute(shape, name)) }

// The points of each line in this color.
pub fn polylines(drawn: Str, color: Color) -> List<List<(F64, F64)>> {
  drawn.lines()
    .filter(shape => shape.starts_with("<polyline") and attribute(shape, "stroke") == "{color}")
    .map(shape => attribute(shape, "points").words().map(pair => point(pair)))
}

fn point(pair: Str) -> (F64, F64) {
  (x, some(y)) = pair.cut(',') else panic("a point has two numbers")
  (number(x), number(y))
}

fn number(text: Str) -> F64 { text.to_float() else panic("it's a number") }
