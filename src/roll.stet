// The homes and their owners. Everything else refers to both by their positions in these lists.
import csv
import json { Json }
import smtp
import unicode
import ./post { Mailbox }

pub type Weight = Int where it >= 0

pub data Home { name: Text, weight: Weight, owners: List<Size> }

// `addresses` is in the order to try them, and is empty for an owner who votes on paper. They're
// those of the opening, and the owner's Mailbox has the current ones.
pub data Owner { id: Text, name: Text, addresses: List<Text> }

pub data Roll { homes: List<Home>, owners: List<Owner> }
pub Roll is Json

// Something that a person wrote can't be used, and the message tells them why.
pub data Invalid { message: Text }

data Row { home: Text, weight: Weight, owner: Text, name: Text, email: Text? }
Row is csv.Csv

// Reads a CSV file that has a row for each owner of each home.
pub fn Roll.parse(text: Str) -> Roll {
  var builder = Builder {}
  var reader = csv.named_reader(text, ',') catch e { fail Invalid { message: "{e}" } }
  while (reader.next() catch e { fail Invalid { message: "{e}" } }) {
    if reader.row.all(cell => cell.is_blank()) { continue }
    row = reader.decode<Row>(csv.RecordOptions { trim_cells: true }) catch e {
      fail Invalid { message: "{e}" }
    }

    builder.add(row) catch e { fail Invalid { message: "line {reader.line}: {e.message}" } }
  }

  if builder.total_weight == 0 { fail Invalid { message: "no home has any voting weight" } }
  builder.roll
}

pub fn Roll.total_weight(self) -> Int { @homes.sum(home => home.weight) }

// Returns each owner's homes.
pub fn Roll.homes_by_owner(self) -> List<List<Size>> {
  var owned = List.filled(@owners.size, List<Size>())
  for index, home in @homes {
    for owner in home.owners { owned[owner].push(index) }
  }

  owned
}

// Returns the owner with this id. Failing that, returns those with this full name or address.
pub fn Roll.find_owners(self, mailboxes: [Mailbox], words: Str) -> List<Size> {
  if @owners.find_where(owner => owner.id.equals_no_case_ascii(words)) is some(found) {
    return [found]
  }

  name = spelling_key(words)
  var matches = List<Size>()
  for index, owner in @owners {
    addresses = mailboxes[index].addresses
    if spelling_key(owner.name) == name or find_address(addresses, words) is not none {
      matches.push(index)
    }
  }

  matches
}

// Case and spacing don't tell two names apart.
fn spelling_key(name: Str) -> Text { unicode.name_key(name).words().list().join(" ") }

pub fn find_address(addresses: [Text], wanted: Str) -> Size? {
  addresses.find_where(address => address.equals_no_case_ascii(wanted))
}

// An id has to be easy to type in a reply.
pub fn parse_id(text: Str) -> Text {
  id = text.lower_ascii()
  if id.is_empty() or not id.bytes.all(byte => byte is 'a'..='z' | '0'..='9' | '-' | '_') {
    fail Invalid { message: "the id \"{text}\" must be letters, digits, - and _" }
  }

  id
}

// Names and titles go into subjects and tables, so each has to be one line.
pub fn parse_label(text: Str, what: Str) -> Text {
  if text.is_blank() or text.chars.any(c => c is '\n' | '\t' or c.is_unsafe_to_print()) {
    fail Invalid { message: "{what} must be one line of text" }
  }

  text
}

pub fn parse_address(text: Str) -> Text {
  if smtp.Address.parse(text) is none {
    fail Invalid { message: "\"{text}\" isn't an email address" }
  }

  text
}

type Builder {
  roll: Roll = Roll { homes: [], owners: [] },
  total_weight: Int = 0,
  home_by_name: Map<Text, Size> = Map(),
  owner_by_id: Map<Text, Size> = Map(),
}

fn Builder.add(edit self, row: Row) {
  owner = @add_owner(row)
  position = @add_home(row)
  edit home = @roll.homes[position]
  if home.owners.has(owner) {
    fail Invalid { message: "{row.owner} is listed twice for {row.home}" }
  }

  home.owners.push(owner)
}

fn Builder.add_owner(edit self, row: Row) -> Size {
  owner = Owner {
    id: parse_id(row.owner),
    name: parse_label(row.name, "a name"),
    addresses: (row.email else "").replace(";", " ").words().map(word => parse_address(word)),
  }

  if owner.id == "none" {
    fail Invalid { message: "the id \"none\" is for ending a proxy" }
  }

  if @owner_by_id.get(owner.id) is some(known) {
    if @roll.owners[known] == owner { return known }
    fail Invalid { message: "{owner.id} has another name or email on an earlier line" }
  }

  @owner_by_id[owner.id] = @roll.owners.size
  @roll.owners.push(owner)
  @roll.owners.size - 1
}

// "12 Elm" and "12  elm" are one home, or it would count twice.
fn Builder.add_home(edit self, row: Row) -> Size {
  name = parse_label(row.home, "a home")
  key = spelling_key(name)
  if @home_by_name.get(key) is some(known) {
    if @roll.homes[known].weight == row.weight { return known }
    fail Invalid { message: "{name} has another weight on an earlier line" }
  }

  @total_weight = @total_weight.checked_add(row.weight)
    else fail Invalid { message: "the total weight is too large" }
  @home_by_name[key] = @roll.homes.size
  @roll.homes.push(Home { name, weight: row.weight, owners: [] })
  @roll.homes.size - 1
}
