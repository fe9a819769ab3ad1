// Reads an SVG back as a person would see it: what's written where, and what each shape covers.
// It takes every position from the file, and none from the code that drew it.
import html
import unicode

pub data Area { left: F64, top: F64, right: F64, bottom: F64 }

pub fn Area.holds(self, other: Area) -> Bool {
  @left <= other.left and other.right <= @right and @top <= other.top and other.bottom <= @bottom
}

pub fn Area.overlaps(self, other: Area) -> Bool {
  @left < other.right and other.left < @right and @top < other.bottom and other.top < @bottom
}

// The smallest area that holds both.
pub fn Area.joined(self, other: Area) -> Area {
  Area {
    left: min(@left, other.left),
    top: min(@top, other.top),
    right: max(@right, other.right),
    bottom: max(@bottom, other.bottom),
  }
}

pub fn Area.middle(self) -> (F64, F64) { ((@left + @right) / 2.0, (@top + @bottom) / 2.0) }

// A text or a rect. Its attributes include those that it inherits, and a rect's text is its title.
pub data Mark { is_text: Bool, attributes: Map<Text, Text>, text: Text = "" }

pub fn Mark.get(self, name: Str) -> Str { @attributes.get(name) else "" }

fn Mark.number(self, name: Str) -> F64 { @get(name).to_float() else 0.0 }

// This is before any transform. A text's width is an estimate, for a font such as Helvetica.
pub fn Mark.area(self) -> Area {
  (x, y) = (@number("x"), @number("y"))
  if not @is_text {
    return Area { left: x, top: y, right: x + @number("width"), bottom: y + @number("height") }
  }

  size = @number("font-size")
  narrow = @text.char_list().count(c => c is 'a'..='z' | ' ' | ',' | '-' | '_')
  width = size * (0.75 * F64(unicode.display_width(@text)) - 0.25 * F64(narrow))
  left = match @get("text-anchor") {
    "middle" => x - width / 2.0
    "end" => x - width
    else => x
  }

  Area { left, top: y - 0.72 * size, right: left + width, bottom: y }
}

// Whether the point is in this rect, and at least that far from its edges.
pub fn Mark.surrounds(self, point: (F64, F64), clearance: F64 = 0.0) -> Bool {
  var (x, y) = point
  if numbers_in(@get("transform")) is [across, down, degrees] {
    (sin, cos) = (degrees.to_radians().sin(), degrees.to_radians().cos())
    (x, y) = ((x - across) * cos + (y - down) * sin, (y - down) * cos - (x - across) * sin)
  }

  @area().holds(Area {
    left: x - clearance,
    top: y - clearance,
    right: x + clearance,
    bottom: y + clearance,
  })
}

pub fn Mark.is_opaque(self) -> Bool {
  @get("fill") != "none" and (@get("fill-opacity").to_float() else 1.0) > 0.3
}

// The marks are in the order that they're painted.
pub data View { area: Area, marks: List<Mark> }

pub fn View.of(svg: Str) -> View {
  var open = List<Map<Text, Text>>(), marks = List<Mark>(), box = List<F64>()
  for token in html.tokens(svg) {
    match token {
      :start(tag) => {
        expect tag.name is "svg" | "g" | "rect" | "text" | "title"
        var attributes = copy open.last() else Map()
        for (name, value) in tag.attributes { attributes[name] = value }
        if tag.name == "svg" { box = numbers_in(tag.get("viewbox") else "") }
        if tag.name is "rect" | "text" {
          marks.push(Mark { is_text: tag.name == "text", attributes })
        }

        if not tag.is_self_closing { open.push(attributes) }
      }
      :end(_) => _ = open.pop()
      :text(text) => if not text.contains("\n") and edit marks.last() is some(mark) {
        mark.text += text
      }
      :comment(_) => {}
    }
  }

  expect open.is_empty()
  [left, top, width, height] = box else panic("a picture has a viewBox")
  View { area: Area { left, top, right: left + width, bottom: top + height }, marks }
}

pub fn View.where_set(self, name: Str, value: Str) -> List<Mark> {
  @marks.filter(mark => mark.get(name) == value)
}

fn numbers_in(text: Str) -> List<F64> {
  unicode.split_where(text, c => c is ' ' | '(' | ')').filter_map(word => word.to_float())
}
