// The output of `register boxes`.
import unicode
import ./listing { Listing }
import ./wording { cubic_meters, holder, range }

pub fn write(listing: Listing) -> Text {
  var boxes =
    listing.regions.flat_map(region => region.boxes.map(box => (box, holder(region.holding))))
  for box in listing.walls { boxes.push((box, "nobody (wall)")) }

  var rows: List<List<Text>> = [["x (cm)", "y (cm)", "z (cm)", "m³", "Claimed by"]]
  for (box, who) in boxes.sorted_by(((box, _)) => box.position()) {
    rows.push([range(box.x), range(box.y), range(box.z), cubic_meters(box.volume()), who])
  }

  unicode.format_table(rows, [:left, :left, :left, :right, :left])
}
