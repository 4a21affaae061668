// The shapes, colors and lettering that the chart's panels are made of.
import colors { Color }
import markup
import unicode
import ./letters { Padding }
import ./timeline { Maneuver, Timeline }

pub data Box { x: F64, y: F64, width: F64, height: F64 }

pub fn Box.right(self) -> F64 { @x + @width }
pub fn Box.bottom(self) -> F64 { @y + @height }
pub fn Box.across(self, fraction: F64) -> F64 { @x + fraction * @width }
pub fn Box.up(self, fraction: F64) -> F64 { @bottom() - fraction * @height }

// A part of the chart, drawn from its own top left corner.
pub data Panel { height: F64, shapes: List<Html> }

pub fn Panel.placed_at(self, x: F64, y: F64) -> Html {
  "<g transform=\"translate({px(x)} {px(y)})\">\n{@shapes}</g>\n"
}

pub fn hex(rgb: Int) -> Color {
  colors.rgb(u8(rgb >> 16), u8((rgb >> 8) & 255), u8(rgb & 255))
}

pub const ink = hex(0x1f2933)
pub const muted = hex(0x5f6b7a)
pub const faint = hex(0xe4e7eb)
pub const paper = hex(0xffffff)

// There's no red here, since that's for the worst cycles.
const palette = [
  0x9fb3c8, 0x5b4fc4, 0x3d9be0, 0xb39ddb, 0xf08c1e, 0xf2cb3d, 0x9ccc65, 0x2e8b57, 0x8d5a3b,
  0x2ec4b6, 0xf29cc3, 0x1b4f72,
]

pub fn maneuver_color(log: Timeline, maneuver: Maneuver) -> Color {
  if log.names[maneuver] == timeline.unlogged {
    faint
  } else {
    hex(palette[maneuver % palette.size])
  }
}

pub table Lettering | size: F64 | weight: Int | color: Color {
  title             | 26.0      | 700         | ink
  lead              | 16.0      | 400         | ink
  heading           | 15.0      | 700         | ink
  strong            | 12.0      | 700         | ink
  label             | 12.0      | 400         | ink
  note              | 12.0      | 400         | muted
  tick              | 11.0      | 400         | muted
  small             | 10.0      | 400         | ink
}

pub type Anchor = start | middle | end

// `y` is the baseline.
pub fn text(
  x: F64,
  y: F64,
  words: Str,
  style: Lettering,
  anchor: Anchor = :start,
  color: Color? = none,
) -> Html {
  """
    <text x="{px(x)}" y="{px(y)}" font-size="{px(style.size)}" font-weight="{style.weight}" fill="{color else style.color}" text-anchor="{anchor.name}">{words}</text>

    """
}

// The room that the words need, with any padding. It's an estimate, since the viewer chooses the
// font.
pub fn Lettering.width_of(self, words: Str, padding: Padding = Padding {}) -> F64 {
  letters.width(words, @size, padding)
}

// Cuts the words short if they're wider than `width`.
pub fn Lettering.fitted(self, words: Str, width: F64) -> Text {
  var columns = (2.0 * width / @size).to_int_clamped(1)
  while columns > 1 and @width_of(unicode.truncate(words, columns)) > width { columns -= 1 }
  unicode.truncate(words, columns)
}

pub fn rect(box: Box, fill: Color) -> Html {
  """
    <rect x="{px(box.x)}" y="{px(box.y)}" width="{px(box.width)}" height="{px(box.height)}" fill="{fill}"/>

    """
}

pub fn circle(x: F64, y: F64, radius: F64, fill: Color) -> Html {
  """
    <circle cx="{px(x)}" cy="{px(y)}" r="{px(radius)}" fill="{fill}"/>

    """
}

pub fn polyline(points: [(F64, F64)], stroke: Color, thickness: F64 = 1.0) -> Html {
  pairs = points.map(((x, y)) => "{px(x)},{px(y)}").join(" ")
  """
    <polyline points="{pairs}" fill="none" stroke="{stroke}" stroke-width="{px(thickness)}" stroke-linejoin="round"/>

    """
}

// Shows `tip` while the pointer is over the shapes.
pub fn with_tip(tip: Str, shapes: [Html]) -> Html { "<g><title>{tip}</title>\n{shapes}</g>\n" }

pub fn document(width: F64, height: F64, title: Str, shapes: [Html]) -> Text {
  page: Html = """
    <svg xmlns="http://www.w3.org/2000/svg" width="{px(width)}" height="{px(height)}" viewBox="0 0 {px(width)} {px(height)}" font-family="Helvetica, Arial, sans-serif">
    <title>{title}</title>
    {rect(Box { x: 0.0, y: 0.0, width, height }, paper)}{shapes}</svg>

    """
  page.xml()
}

fn px(length: F64) -> Text {
  require length.is_finite()

  length.to_fixed(2).without_trailing_zeros()
}
