import ./headers { BadHeader, Field }

pub fn layout_of(header: [u8]) -> Layout { Layout.of(Header.of(header)) }

expect layout_of("Lon, LAT ,\"species\",notes,collection") == Layout {
  dialect: :csv,
  width: 5,
  id: none,
  species: 2,
  collection: 4,
  latitude: 1,
  longitude: 0,
}

test "a Darwin Core download is read by its preferred columns" {
  header = "gbifID\tdatasetKey\tscientificName\tspecies\tdecimalLatitude\tdecimalLongitude\tinstitutionCode"
  expect layout_of(header) == Layout {
    dialect: :tsv,
    width: 7,
    id: 0,
    species: 3,
    collection: 6,
    latitude: 4,
    longitude: 5,
  }
}

expect layout_of("") fails BadHeader.missing(:species)
expect layout_of("species,collection,lat") fails BadHeader.missing(:longitude)
expect layout_of("species,collection,lat,lon,Lat") fails BadHeader.repeated(:latitude)
expect layout_of("species,collection,lat,lon,x\rfrog,A,1,2,y") fails BadHeader.lone_carriage_return

expect layout_of(
  "species,collection,lat,\"lon\"\r\"frog\",A,1,2"
) fails BadHeader.lone_carriage_return

expect layout_of("species\tcollection\tlat\tlon\t\"x\ry\"") fails BadHeader.lone_carriage_return
expect layout_of("species,collection,lat,lon,\"x\n\ty\"").dialect is :csv
expect layout_of("species,collection,lat,lon,decision,decision").width == 6

test "a header would do for an archive just if it has a layout" {
  var headings = ""
  for field in Field.all { headings.add("{field.name},".repeat(each(0, 1, 2))) }
  header = Header.of(headings)
  if header.would_do_for_archive() {
    expect Layout.of(header) succeeds
  } else {
    expect Layout.of(header) fails _
  }
}
