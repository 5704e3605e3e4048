// Lays out the sizes that are offered for one request.
import unicode
import ./measures { Measures, measure_offer }
import ./pattern { Pattern }
import ./row { Count }
import ./shortlist { Offer }
import ./sizes { Request }
import ./swatch { Fabric }

pub fn text(pattern: Pattern, fabric: Fabric, request: Request, offers: [Offer]) -> Text {
  var header: List<Text> = ["Width", "Length", "Cast on"]
  header += pattern.sections.map(section => section.name)
  header += ["Rows", "Yarn"]

  var lines: List<List<Text>> = [header]
  for offer in offers {
    lengths = pattern.lengths_of(offer.choice)
    lines.push(size_cells(measure_offer(pattern, lengths, fabric, request, offer), lengths))
  }

  "Near {request} cm\n" + unicode.format_table(lines, List.filled(header.size, unicode.Align.right))
}

fn size_cells(size: Measures, lengths: [Count]) -> List<Text> {
  var cells: List<Text> = ["{size.width} cm", "{size.length} cm", "{size.cast_on}"]
  cells += lengths.map(length => "{length}")
  cells += ["{size.rows}", "{size.yarn} m"]
  if size.is_symmetrical { cells.push("symmetrical") }
  cells
}
