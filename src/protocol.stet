// Parses a line into a request. README.md describes the commands.
import unicode
import ./catalog { Picture }
import ./names { Caption, Name, Tag }
import ./rejection { Rejection }

const max_tags = 50

pub type Request = query(Query) | edit_data(Edit) | quit

pub type Query = show(picture: Name) | territories

pub type Edit =
  | add_picture(name: Name, picture: Picture)
  | correct_picture(name: Name, picture: Picture)
  | divide(territory: Name, parts: List<Name>)

table Verb    | arguments: Str {
  picture     | "picture tags caption"
  caption     | "picture tags caption"
  divide      | "territory parts"
  territories | ""
  show        | "picture"
  quit        | ""
}

// Returns the token in a connection's first line.
pub fn parse_login(line: [u8]) -> Text {
  match line.utf8()?.words().list() {
    some([verb, token]) if verb.equals_no_case_ascii("login") => token
    else => fail Rejection(:denied, "begin with: LOGIN token")
  }
}

pub fn parse(line: [u8]) -> Request {
  text = line.utf8() else fail Rejection(:bad, "a request has to be UTF-8")
  words = text.words().list()
  verb = Verb.from_name((words.first() else "").lower_ascii())
    else fail Rejection(:unknown, "there's no such command")

  match (verb, words[1..]) {
    (:picture, [name, tags, _, ..]) =>
      :edit_data(:add_picture(parse_name(name), parse_picture(tags, words[3..])))
    (:caption, [name, tags, _, ..]) =>
      :edit_data(:correct_picture(parse_name(name), parse_picture(tags, words[3..])))
    (:divide, [name, parts]) =>
      :edit_data(:divide(parse_name(name), parts.split(',').map(parse_name)))
    (:territories, []) => :query(:territories)
    (:show, [name]) => :query(:show(parse_name(name)))
    (:quit, []) => :quit
    else => fail Rejection(:bad, "usage: {usage(verb)}")
  }
}

fn usage(verb: Verb) -> Text { "{verb.name.upper_ascii()} {verb.arguments}".trim_end() }

fn parse_name(word: Str) -> Name {
  Name.of(word) else fail Rejection(:bad, "a name is 1 to 64 of a-z 0-9 - _ .")
}

// Splits a list at its commas.
fn items(word: Str, max_items: Size, noun: Str) -> List<Str> {
  found = word.split(',').list()
  if found.size > max_items {
    fail Rejection(:bad, "a list has at most {max_items} {noun}")
  }

  found
}

fn parse_tags(word: Str) -> List<Tag> {
  var tags = List<Tag>()
  for item in items(word, max_tags, "tags") {
    tag = Tag.of(unicode.name_key(item))
      else fail Rejection(:bad, "a tag is 1 to 64 bytes of printable text")
    _ = tags.push_unique(tag)
  }

  tags
}

fn parse_picture(tags: Str, caption_words: [Str]) -> Picture {
  caption = Caption.of(caption_words.join(" "))
    else fail Rejection(:bad, "a caption is 1 to 2000 bytes of printable text")
  Picture { tags: parse_tags(tags), caption }
}
