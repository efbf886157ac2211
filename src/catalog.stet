// The pictures' captions and tags. The image files themselves are kept elsewhere.
import server/store
import ./names { Caption, Name, Tag }
import ./rejection { Rejection }

pub data Picture { tags: List<Tag>, caption: Caption }

data PictureIndexes { tag: store.Index<Text> }

PictureIndexes is store.Indexes<Name, Picture> {
  fn add_keys(edit self, _name: Name, picture: Picture) {
    for tag in picture.tags { @tag.add(tag) }
  }
}

pub type Catalog {
  pictures: store.Table<Name, Picture, store.InMemory, PictureIndexes> = store.Table(),
}

pub Catalog is store.Tables

pub fn Catalog.new() -> Catalog { Catalog {} }

pub spec fn Catalog.entry(self, name: Name) -> Picture? { @pictures.row(name) }

pub fn Catalog.picture(self, name: Name) -> Picture {
  @pictures.get(name) else fail Rejection(:missing, "there's no picture {name}")
}

pub fn Catalog.check_exists(self, name: Name) { _ = @picture(name) }

// Visits each picture that has all of the tags, in order of name, until `visit` returns false.
pub fn Catalog.scan_tagged(self, tags: [Tag], after: Name?, visit: fn(Name) -> Bool) {
  rarest = tags.min_by(tag => @pictures.count_by(it => it.tag, tag))
    else panic("a search has at least one tag")
  for row in @pictures.all_with_key(it => it.tag, rarest).after(after) {
    picture = row.value()
    if tags.all(tag => picture.tags.has(tag)) and not visit(row.key()) { return }
  }
}

// A name is never given to a second picture, which would inherit the first one's rights.
pub fn Catalog.add(edit self, name: Name, take picture: Picture) {
  if @pictures.has(name) { fail Rejection(:exists, "there's already a picture {name}") }
  @pictures.insert(name, picture)
}

pub fn Catalog.correct(edit self, name: Name, take picture: Picture) {
  @check_exists(name)
  @pictures.put(name, picture)
}
