// The county catalog, which the C library in county/ holds. catalog.c answers the port.
import glue
import grants
import ./matching { Monument }

pub foreign type Catalog

pub port Catalogs {
  Catalog.open(file: grants.Readable) -> Catalog fails glue.LibraryError
  Catalog.find(self, id: Str) readonly -> Monument?
}
