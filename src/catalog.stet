// The pictures' captions and tags. The image files themselves are kept elsewhere.
import server/store
import ./names { Caption, Name, Tag }
import ./rejection { Rejection }

pub data Picture { tags: List<Tag>, caption: Caption }

data PictureIndexes { tag: store.Index<Text> }

PictureIndexes is store.Indexes<Name, Picture> {
  fn add_keys(edit self, _name: Name, picture: Picture) {
    claim every tag: Text {
      @tag.has(tag) == ((old @tag).has(tag) or any own in picture.tags { own == tag })
    }

    for tag in picture.tags { @tag.add(tag) }
  }
}

pub type Catalog {
  pictures: store.Table<Name, Picture, store.InMemory, PictureIndexes> = store.Table(),
}

pub Catalog is store.Tables

pub fn Catalog.new() -> Catalog { Catalog {} }

pub spec fn Catalog.entry(self, name: Name) -> Picture? { @pictures.row(name) }

pub fn Catalog.picture(self, name: Name) -> Picture {
  @pictures.get(name) else fail Rejection(:missing, "there's no picture {name}")
}

pub fn Catalog.check_exists(self, name: Name) { _ = @picture(name) }

// Whether a search for these tags, which has got as far as `after`, has still to reach the picture.
pub spec fn Catalog.is_ahead(self, name: Name, tags: [Tag], after: Name?) -> Bool {
  @entry(name) is some(picture)
    and (every tag in tags { picture.tags.has(tag) })
    and not (after is some(last) and name <= last)
}

pub type Walk = store.Iter<Name, Picture, store.InMemory, store.ByIndex<Name>>

// Walks the pictures that have the rarest of the tags, in order of name. The caller tests the rest.
pub fn Catalog.candidates(self, tags: [Tag], after: Name?) -> Walk {
  from self
  claim not result.has_started
    and result.plan.is_exact
    and not result.plan.is_reversed
    and not result.plan.is_limited
  claim identical(result.rows_left(), result.plan.rows)
  claim every name: Name {
    if result.plan.rows.get(name) is some(picture) {
      @entry(name) == some(picture) and @is_ahead(name, [], after)
    }
  }

  claim every name: Name {
    if @is_ahead(name, tags, after) { result.rows_left().has(name) }
  }

  rarest = tags.min_by(tag => @pictures.count_by(it => it.tag, tag))
    else panic("a search has at least one tag")
  prove tags.has(rarest)
  prove every name: Name {
    if @is_ahead(name, tags, after) { @pictures.rows_with(it => it.tag, rarest).has(name) }
  }

  tagged = @pictures.all_with_key(it => it.tag, rarest)
  prove every name: Name {
    if @is_ahead(name, tags, after) { tagged.plan.rows.has(name) }
  }

  walk = tagged.after(after)
  prove every name: Name {
    if @is_ahead(name, tags, after) { walk.plan.rows.has(name) }
  }

  walk
}

// A name is never given to a second picture, which would inherit the first one's rights.
pub fn Catalog.add(edit self, name: Name, take picture: Picture) {
  if @pictures.has(name) { fail Rejection(:exists, "there's already a picture {name}") }
  @pictures.insert(name, picture)
}

pub fn Catalog.correct(edit self, name: Name, take picture: Picture) {
  @check_exists(name)
  @pictures.put(name, picture)
}
