// Where each field of a record is in its row.
import ./headers { Header }
import ./rows { Dialect }

pub data Layout {
  dialect: Dialect,
  width: Int,
  id: Size?,
  species: Size,
  collection: Size,
  latitude: Size,
  longitude: Size,
  first_line: Int = 2,  // the one after the header
}

pub fn Layout.of(header: Header) -> Layout {
  Layout {
    dialect: header.dialect,
    width: header.headings.size,
    id: header.optional_column(:id),
    species: header.column(:species),
    collection: header.column(:collection),
    latitude: header.column(:latitude),
    longitude: header.column(:longitude),
    first_line: header.lines + 1,
  }
}
