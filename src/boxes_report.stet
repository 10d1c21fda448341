// The output of `register boxes`.
import unicode
import ./inspection { Inspection }
import ./register { Region }
import ./wording { cubic_meters, holder, range }

pub fn write(inspection: Inspection) -> Text {
  boxes = inspection.regions().flat_map(region => region.boxes.map(box => (box, label(region))))
  var rows: List<List<Text>> = [["x (cm)", "y (cm)", "z (cm)", "m³", "Claimed by"]]
  for (box, who) in boxes.sorted_by(((box, _)) => box.position()) {
    rows.push([range(box.x), range(box.y), range(box.z), cubic_meters(box.volume()), who])
  }

  unicode.format_table(rows, [:left, :left, :left, :right, :left])
}

fn label(region: Region) -> Text {
  if region.is_wall { "nobody (wall)" } else { holder(region.holding) }
}
