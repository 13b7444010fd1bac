// Puts the trims' sheets in one SVG file, one below another.
import markup
import ./car { Car, TrimId }
import ./drawing { Drawing }
import ./footer { Footer }
import ./geometry { Geometry, margin, title_size }
import ./layout { Layout }
import ./pen { Font }
import ./plan { Plan }
import ./sheet { Sheet }
import ./timeline { Timeline }
import ./update { Update }

const sheet_gap = 24

fn summary(sheet: Sheet) -> Text {
  fitted = sheet.roles.count(role => role != :absent)
  unreachable = sheet.roles.count(role => role == :unreachable)
  outcome = if unreachable == 0 { "all reachable" } else { "{unreachable} unreachable" }
  "Update routes for {fitted.with_noun("controller", "controllers")}: {outcome}"
}

fn header(car: Car, sheet: Sheet) -> List<Html> {
  color = if sheet.roles.has(:unreachable) { pen.alarm } else { pen.soft_ink }
  [
    pen.text(margin, 46, car.title(sheet.trim), Font { size: title_size, is_bold: true }),
    pen.text(margin, 70, summary(sheet), Font { size: 14, color }),
  ]
}

// If there's a campaign, each sheet ends with its timeline.
pub fn draw(car: Car, take layout: Layout, trims: [TrimId], updates: List<Update>? = none) -> Text {
  // Every sheet is drawn with the same geometry, in which the chosen trims have no say.
  claim before Drawing.network(drawn) { drawn.geometry == Geometry(car, layout) }

  geometry = Geometry(car, layout)
  width = geometry.page_width
  var sheets = List<Html>(), top = 0
  for trim in trims {
    if not sheets.is_empty() { top += sheet_gap }
    sheet = Sheet(car, geometry.layout, trim)
    footer = Footer(car, sheet, geometry.map_bottom(), width)
    timeline =
      updates.map(listed => Timeline(car, Plan(car, trim, listed), footer.bottom, footer.width))
    ending: Html = if timeline is some(drawn) {
      "<g class='timeline'>\n{drawn.parts}</g>\n"
    } else {
      ""
    }

    height = (timeline?.bottom else footer.bottom) + margin
    sheets.push("""
      <g class="sheet" transform="translate(0 {top})">
      <rect width="{width}" height="{height}" fill="{pen.paper}"/>
      {header(car, sheet)}{Drawing { car, geometry, sheet }.network()}<g class='footer'>
      {footer.parts}</g>
      {ending}</g>

      """)
    top += height
  }

  svg: Html = """
    <svg xmlns="http://www.w3.org/2000/svg" width="{width}" height="{top}" viewBox="0 0 {width} {top}" font-family="Helvetica, Arial, sans-serif">
    <title>{car.model}: update routes</title>
    <rect width="{width}" height="{top}" fill="{pen.faint}"/>
    {sheets}</svg>

    """
  svg.xml()
}
