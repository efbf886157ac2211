// The pictures' captions and tags. The image files themselves are kept elsewhere.
import server/store
import ./names { Caption, Name, Tag }
import ./rejection { Rejection }

pub data Picture { tags: List<Tag>, caption: Caption }

pub type Catalog { pictures: store.Table<Name, Picture> = store.Table() }

pub Catalog is store.Tables

pub fn Catalog.new() -> Catalog { Catalog {} }

pub fn Catalog.picture(self, name: Name) -> Picture {
  @pictures.get(name) else fail Rejection(:missing, "there's no picture {name}")
}

pub fn Catalog.check_exists(self, name: Name) { _ = @picture(name) }

// A name is never given to a second picture, which would inherit the first one's rights.
pub fn Catalog.add(edit self, name: Name, take picture: Picture) {
  if @pictures.has(name) { fail Rejection(:exists, "there's already a picture {name}") }
  @pictures.insert(name, picture)
}

pub fn Catalog.correct(edit self, name: Name, take picture: Picture) {
  @check_exists(name)
  @pictures.put(name, picture)
}
