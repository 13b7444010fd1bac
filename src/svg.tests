// Reads the finished SVG as a person would, by where its shapes are.
import ./lettering
import ./readback { as_seen }

// An XML element, with the text that follows its opening tag.
pub data Element { attributes: Map<Text, Text>, text: Text }

pub fn Element.at(self, name: Str) -> Int { @attributes[name].to_int() else panic("not a number") }

pub fn Element.right(self) -> Int { @at("x") + @at("width") }
pub fn Element.bottom(self) -> Int { @at("y") + @at("height") }

fn Element.font_size(self) -> F64 {
  @attributes["font-size"].to_float() else panic("not a number")
}

// Estimates where a text ends.
pub fn Element.text_end(self) -> F64 {
  width = F64(lettering.width(@text, 100)) * @font_size() / 100.0
  F64(@at("x")) + if @attributes["text-anchor"] == "middle" { width / 2.0 } else { width }
}

pub fn Element.text_start(self) -> F64 {
  x = F64(@at("x"))
  if @attributes["text-anchor"] == "middle" { 2.0 * x - @text_end() } else { x }
}

const quotes = ascii_set(`"'`)

pub fn elements(source: Str, tag: Str) -> List<Element> {
  source.split_text("<{tag} ").list()[1..].map(rest => {
    (inside, after) = rest.cut('>')
    parts = inside.split_in(quotes).list()
    var attributes = Map<Text, Text>()
    for i in 0..parts.size - 1 by 2 { attributes[parts[i].trim().trim_suffix("=")] = parts[i + 1] }
    Element { attributes, text: unescape((after else "").cut('<').0) }
  })
}

pub fn texts(source: Str) -> List<Text> { elements(source, "text").map(line => line.text) }

fn unescape(text: Str) -> Text {
  text
    .replace("&gt;", ">")
    .replace("&lt;", "<")
    .replace("&quot;", `"`)
    .replace("&#39;", "'")
    .replace("&amp;", "&")
}

pub fn groups(source: Str, class: Str) -> List<Text> {
  source.split_text("<g class='{class}'>").list()[1..].map(rest => copy rest.cut_text("</g>").0)
}

// Each sheet's contents, without the tag that places it on the page.
pub fn sheets(page: Str) -> List<Text> {
  page.split_text(`<g class="sheet"`)
    .list()[1..]
    .map(rest => copy (rest.cut('>').1 else "").trim().trim_suffix("</svg>").trim())
}

// The name of the bus whose bar is at this point, if any.
pub fn bus_at(sheet: Str, x: Int, y: Int) -> Text? {
  group = try groups(sheet, "bus").first_where(bus => {
    elements(bus, "line").any(bar => bar.at("y1") == y and bar.at("x1") < x < bar.at("x2"))
  })

  elements(group, "text")[0].text
}

// A wire's x, the y of each end, the y of each bar that it hops over, and its color.
pub data Wire { x: Int, top: Int, bottom: Int, hops: List<Int>, color: Text }

pub fn wires(group: Str) -> List<Wire> {
  elements(group, "path").map(path => {
    words = path.attributes["d"].words().list()
    numbers = words.map(word => word.to_int() else 0)
    var hops = List<Int>()
    for i, word in words {
      if word == "a" { hops.push(numbers[i - 1] + numbers[i + 1]) }
    }

    color = path.attributes["stroke"]
    Wire { x: numbers[1], top: numbers[2], bottom: numbers[numbers.size - 1], hops, color }
  })
}

pub fn boxes(sheet: Str) -> List<Element> {
  groups(sheet, "controller").map(group => elements(group, "rect")[0])
}

pub fn box_corners(sheet: Str) -> List<(Int, Int)> {
  boxes(sheet).map(box => (box.at("x"), box.at("y")))
}

pub fn captions(sheet: Str) -> List<Text> {
  groups(sheet, "controller").map(group => caption(group))
}

// A box has its controller's name, which may take several lines, and then a caption.
pub fn name(group: Str) -> Text {
  lines = elements(group, "text").map(line => line.text)
  lines[..lines.size - 1].join(" ")
}

pub fn tooltip(group: Str) -> Text { unescape((group.cut_text("<title>").1 else "").cut('<').0) }

pub fn caption(group: Str) -> Text {
  lines = elements(group, "text")
  lines[lines.size - 1].text
}

// The two corners of an arrowhead's base, and then its tip.
pub fn corner_ys(arrow: Element) -> List<Int> {
  arrow.attributes["points"].words().map(point => point.split(',').get(1)?.to_int() else 0)
}

// The buses at which this controller's arrows point out of its box, or else into it.
pub fn arrow_buses(sheet: Str, group: Str, points_out: Bool) -> List<Text> {
  box_y = elements(group, "rect")[0].at("y")
  elements(group, "polygon").filter_map(arrow => {
    ys = corner_ys(arrow)
    if ((ys[2] - box_y).abs() > (ys[0] - box_y).abs()) != points_out { return none }
    dot = try elements(group, "circle").min_by(dot => (dot.at("cy") - ys[0]).abs())
    bus_at(sheet, dot.at("cx"), dot.at("cy"))
  })
}

// A row of one of the footer's tables, with the lines of each of its cells.
pub data Row { table: Text, subject: List<Element>, names: List<Element> }

pub fn footer_rows(sheet: Str) -> List<Row> {
  lines = elements(groups(sheet, "footer")[0], "text")
  var rows = List<Row>(), heading: Element? = none, last_y = 0
  for line in lines {
    if line.attributes["font-weight"] == "bold" {
      heading = line
      continue
    }

    above = heading else continue  // The key comes before the first table.
    is_subject = line.at("x") == above.at("x")
    if is_subject and rows.last()?.names.size != 0 {
      expect F64(line.at("y") - max(last_y, above.at("y"))) > line.font_size()
      rows.push(Row { table: above.text, subject: [], names: [] })
    }

    edit row = rows[rows.size - 1]
    edit cell = if is_subject { row.subject } else { row.names }
    cell.push(line)
    last_y = max(last_y, line.at("y"))
  }

  rows
}

// A cell's wrapped lines, put together again.
pub fn unwrapped(cell: [Element]) -> Text { as_seen(cell.map(line => line.text).join(" ")) }

// The hairlines above the tables' rows.
pub fn rules(sheet: Str) -> List<Element> {
  elements(groups(sheet, "footer")[0], "rect").filter(rect => rect.at("height") == 1)
}
