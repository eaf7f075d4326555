expect Layout.of("Lon, LAT ,\"species\",notes,collection") == Layout {
  dialect: :csv,
  width: 5,
  id: none,
  species: 2,
  collection: 4,
  latitude: 1,
  longitude: 0,
}

test "a Darwin Core download is read by its preferred columns" {
  header = "gbifID\tdatasetKey\tscientificName\tspecies\tdecimalLatitude\tdecimalLongitude\tinstitutionCode"
  expect Layout.of(header) == Layout {
    dialect: :tsv,
    width: 7,
    id: 0,
    species: 3,
    collection: 6,
    latitude: 4,
    longitude: 5,
  }
}

expect Layout.of("") fails BadHeader.missing(:species)
expect Layout.of("species,collection,lat") fails BadHeader.missing(:longitude)
expect Layout.of("species,collection,lat,lon,Lat") fails BadHeader.repeated(:latitude)
expect Layout.of("species,collection,lat,lon,x\rfrog,A,1,2,y") fails BadHeader.lone_carriage_return

expect Layout.of(
  "species,collection,lat,\"lon\"\r\"frog\",A,1,2"
) fails BadHeader.lone_carriage_return

expect Layout.of("species\tcollection\tlat\tlon\t\"x\ry\"") fails BadHeader.lone_carriage_return
expect Layout.of("species,collection,lat,lon,\"x\n\ty\"").dialect is :csv
expect Layout.of("species,collection,lat,lon,decision,decision").width == 6
