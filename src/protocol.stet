// Parses a line into a request. README.md describes the commands.
import unicode
import ./catalog { Picture }
import ./names { Caption, Name, parse_name, Tag }
import ./notation { NamedScope, parse_period, parse_scope }
import ./register { RightId }
import ./search { Search }
import ./rejection { Rejection }
import ./spans { Span }

const max_tags = 50

// A line is parsed in its connection's own task, which mustn't run out of memory. Only a caption
// can take a request to this many words, so the rest aren't listed.
const max_words = 7

pub type Request =
  | query(Query)
  | for_staff(StaffRequest)
  | for_customer(CustomerRequest)
  | for_viewer(ViewerRequest)
  | quit

pub type StaffRequest = list_rights(picture: Name, after: RightId) | edit_data(Edit)

pub type CustomerRequest =
  | want(scope: NamedScope, is_exclusive: Bool)
  | check(picture: Name)
  | search(Search)
  | next_page
  | pick(picture: Name)
  | drop(picture: Name)
  | review
  | commit(order: Name)
  | show_order(order: Name)
  | acknowledge(picture: Name, id: RightId)

// Staff may ask these of every use, and a customer of their own.
pub type ViewerRequest = list_notices(after: RightId) | show_notice(picture: Name, id: RightId)

pub type Query = show(picture: Name) | territories

pub type Edit =
  | add_picture(name: Name, picture: Picture)
  | correct_picture(name: Name, picture: Picture)
  | divide(territory: Name, parts: List<Name>)
  | grant(picture: Name, scope: NamedScope)
  | embargo(picture: Name, scope: NamedScope)
  | redate(picture: Name, id: RightId, days: Span)
  | deal(picture: Name, customer: Name, scope: NamedScope)
  | revoke(picture: Name, id: RightId)

pub table Verb | arguments: Str {
  picture      | "picture tags caption"
  caption      | "picture tags caption"
  divide       | "territory parts"
  grant        | "picture territories media period"
  embargo      | "picture territories media period"
  redate       | "picture number period"
  deal         | "picture customer territories media period"
  revoke       | "picture number"
  rights       | "picture [after]"
  want         | "territories media period [shared|exclusive]"
  search       | "tags [cleared]"
  next         | ""
  check        | "picture"
  pick         | "picture"
  drop         | "picture"
  selection    | ""
  commit       | "order"
  order        | "order"
  notices      | "[after]"
  notice       | "picture number"
  ack          | "picture number"
  territories  | ""
  show         | "picture"
  quit         | ""
}

// Returns the token in a connection's first line.
pub fn parse_login(line: [u8]) -> Text {
  match line.utf8()?.words().list() {
    some([verb, token]) if verb.equals_no_case_ascii("login") => token
    else => fail Rejection(:denied, "begin with: LOGIN token")
  }
}

// Returns the command that the line's first word names, whatever is wrong with the rest.
pub fn verb_of(line: [u8]) -> Verb? {
  first_word = try line.words().first()
  Verb.from_name((try first_word.utf8()).lower_ascii())
}

pub fn parse(line: [u8]) -> Request {
  claim if succeeds {
    (result is :for_customer(:want(_, _))) == (verb_of(line) is some(:want))
      and (result is :for_viewer(:show_notice(_, _))) == (verb_of(line) is some(:notice))
  }

  text = line.utf8() else fail Rejection(:bad, "a request has to be UTF-8")
  verb = verb_of(line) else fail Rejection(:unknown, "there's no such command")
  words = first_words(text)
  arguments = words[1..]
  if parse_edit(verb, arguments, text) is some(command) { return :for_staff(:edit_data(command)) }
  if parse_for_customer(verb, arguments) is some(request) { return :for_customer(request) }
  match (verb, arguments) {
    (:rights, [name]) => :for_staff(:list_rights(parse_name(name), RightId(0)))
    (:rights, [name, after]) => :for_staff(:list_rights(parse_name(name), parse_id(after)))
    (:notices, []) => :for_viewer(:list_notices(RightId(0)))
    (:notices, [after]) => :for_viewer(:list_notices(parse_id(after)))
    (:notice, [name, id]) => :for_viewer(:show_notice(parse_name(name), parse_id(id)))
    (:territories, []) => :query(:territories)
    (:show, [name]) => :query(:show(parse_name(name)))
    (:quit, []) => :quit
    else => fail Rejection(:bad, "usage: {usage(verb)}")
  }
}

fn first_words(text: Str) -> List<Str> {
  var words = List<Str>()
  for word in text.words() {
    if words.size < max_words { words.push(word) }
  }

  words
}

fn parse_edit(verb: Verb, arguments: [Str], line: Str) -> Edit? {
  match (verb, arguments) {
    (:picture, [name, tags, _, ..]) => :add_picture(parse_name(name), parse_picture(tags, line))
    (:caption, [name, tags, _, ..]) => :correct_picture(parse_name(name), parse_picture(tags, line))
    (:divide, [name, parts]) => :divide(parse_name(name), parts.split(',').map(parse_name))
    (:grant, [name, territories, media, period]) =>
      :grant(parse_name(name), parse_scope(territories, media, period))
    (:embargo, [name, territories, media, period]) =>
      :embargo(parse_name(name), parse_scope(territories, media, period))
    (:redate, [name, id, period]) => :redate(parse_name(name), parse_id(id), parse_period(period))
    (:deal, [name, customer, territories, media, period]) =>
      :deal(parse_name(name), parse_name(customer), parse_scope(territories, media, period))
    (:revoke, [name, id]) => :revoke(parse_name(name), parse_id(id))
    else => none
  }
}

fn parse_for_customer(verb: Verb, arguments: [Str]) -> CustomerRequest? {
  match (verb, arguments) {
    (:want, [territories, media, period]) | (:want, [territories, media, period, "shared"]) =>
      :want(parse_scope(territories, media, period), false)
    (:want, [territories, media, period, "exclusive"]) =>
      :want(parse_scope(territories, media, period), true)
    (:search, [tags]) => :search(Search { tags: parse_tags(tags), only_cleared: false })
    (:search, [tags, "cleared"]) => :search(Search { tags: parse_tags(tags), only_cleared: true })
    (:next, []) => :next_page
    (:check, [name]) => :check(parse_name(name))
    (:pick, [name]) => :pick(parse_name(name))
    (:drop, [name]) => :drop(parse_name(name))
    (:selection, []) => :review
    (:commit, [order]) => :commit(parse_name(order))
    (:order, [order]) => :show_order(parse_name(order))
    (:ack, [name, id]) => :acknowledge(parse_name(name), parse_id(id))
    else => none
  }
}

fn usage(verb: Verb) -> Text { "{verb.name.upper_ascii()} {verb.arguments}".trim_end() }

fn parse_id(word: Str) -> RightId {
  RightId(word.parse_digits(10) else fail Rejection(:bad, "a right is named by its number"))
}

fn parse_tags(word: Str) -> List<Tag> {
  if word.split(',').count() > max_tags {
    fail Rejection(:bad, "a list has at most {max_tags} tags")
  }

  var tags = List<Tag>()
  for item in word.split(',') {
    tag = Tag.of(unicode.name_key(item))
      else fail Rejection(:bad, "a tag is 1 to 64 bytes of printable text")
    _ = tags.push_unique(tag)
  }

  tags
}

// The caption is the words that follow the verb, the name and the tags.
fn parse_picture(tags: Str, line: Str) -> Picture {
  var text = ""
  for at, word in line.words() {
    if at > 3 { text.push(' ') }
    if at >= 3 { text.add(word) }
  }

  caption =
    Caption.of(text) else fail Rejection(:bad, "a caption is 1 to 2000 bytes of printable text")
  Picture { tags: parse_tags(tags), caption }
}
