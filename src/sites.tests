import ./globe { Position }
import ./helpers { at, cloud_of, disk, haversine_km }
import ./plain

fn check_sites(edit sites: Sites, positions: [Position], reach: Reach) {
  sites.thin(cloud_of(positions))
  points = positions
    .filter(position => position.is_usable())
    .map(position => plain.Point { position, collection: [] })
  expect List.filled_by(sites.stand_ins.size, i => sites.stand_ins.direction(i))
    == plain.stand_ins(points, reach).values()
  expect List.filled_by(sites.stand_ins.size, i => Int(sites.sizes[i])).sum() == points.size
}

// Mirror images across the equator and the meridian have the same x.
test "the least direction stands for each site" (places: List<(i8, i8)>, km: grid.Kilometers) {
  reach = Reach.new(km)
  var sites = Sites.new(reach)
  for scale in [1.0, 0.001, 0.0000001] {
    positions = places.map(((north, east)) => at(F64(north % 4) * scale, F64(east % 4) * scale))
    check_sites(edit sites, positions, reach)
  }
}

test "the table grows for a species with many sites" {
  var sites = Sites.new(Reach.new(10))
  for count in [5000, 20] {
    check_sites(edit sites, disk(9.0, 9.0, 900.0, count), Reach.new(10))
  }
}

test "each record is within reach of the real record that stands for its site" {
  positions = disk(-17.0, 180.0, 900.0, 300)
  var sites = Sites.new(Reach.new(500))
  sites.thin(cloud_of(positions))
  for i, position in positions {
    site = sites.table.slot_of_site.find(sites.table.slot_of_record[i]) else panic("it has a site")
    stand_in = positions.first_where(other => other.direction() == sites.stand_ins.direction(site))
    expect stand_in is some(record) and haversine_km(record, position) < 220.0
  }
}
