// What goes over the wire. A request is a line of words, and its reply is a line of JSON.
must not panic

import json { Json }
import ./names { NamedChoice, NamedFacet }
import ./pages { default_page_size, Order, PageNumber, PageSize }
import ./refusal { Refusal }
import ./selection { SavedName }

// ## Requests

pub type Request = open | refresh | change(Change) | query(Query)

// A change to the selection, which is answered as STATUS is.
pub type Change =
  | add(NamedChoice)
  | remove(NamedChoice)
  | clear
  | back
  | save(SavedName)
  | restore(SavedName)
  | forget(SavedName)

// Only the session's snapshot can tell whether a facet's name is right.
pub type Query = status | facets | counts(facet: Text?) | page(PageRequest)

pub data PageRequest { order: Order, number: PageNumber, size: PageSize }

pub spec fn is_blank(line: [u8]) -> Bool {
  every byte in line { byte == ' ' or byte == '\t' }
}

pub fn parse(line: [u8]) -> Request fails Refusal {
  claim (fails Refusal.blank_line) == is_blank(line)

  if line.all(byte => byte is ' ' | '\t') { fail Refusal.blank_line }

  // Only the first word decides whether the line is a command, so that's settled first.
  request = parse_command(line.utf8_lossy())
  if line.utf8() is none { fail Refusal.bad_arguments }
  request
}

fn parse_command(text: Str) -> Request {
  (word, rest) = split_word(text)
  match word.upper_ascii() {
    "OPEN" => without_arguments(rest, :open)
    "REFRESH" => without_arguments(rest, :refresh)
    "ADD" => :change(:add(parse_choice(rest)))
    "REMOVE" => :change(:remove(parse_choice(rest)))
    "CLEAR" => without_arguments(rest, :change(:clear))
    "BACK" => without_arguments(rest, :change(:back))
    "SAVE" => :change(:save(parse_name(rest)))
    "RESTORE" => :change(:restore(parse_name(rest)))
    "FORGET" => :change(:forget(parse_name(rest)))
    "STATUS" => without_arguments(rest, :query(:status))
    "FACETS" => without_arguments(rest, :query(:facets))
    "COUNTS" => :query(:counts(parse_facet(rest)))
    "PAGE" => :query(:page(parse_page(rest) else fail Refusal.bad_arguments))
    else => fail Refusal.unknown_command
  }
}

// The value is the rest of the line, so it may contain spaces.
fn parse_choice(text: Str) -> NamedChoice {
  (facet, value) = split_word(text)
  if value.is_empty() { fail Refusal.bad_arguments }
  NamedChoice { facet, value }
}

fn parse_page(text: Str) -> PageRequest? {
  (order, rest) = split_word(text)
  (number, size) = split_word(rest)
  PageRequest {
    order: try Order.from_name(order),
    number: try PageNumber.of(try number.to_int()),
    size: if size.is_empty() { default_page_size } else { try PageSize.of(try size.to_int()) },
  }
}

fn parse_name(text: Str) -> SavedName { SavedName.of(text) else fail Refusal.bad_arguments }

// Returns none if no facet is named.
fn parse_facet(text: Str) -> Text? {
  if text.has(' ') { fail Refusal.bad_arguments }
  if text.is_empty() { none } else { text }
}

fn without_arguments(rest: Str, take request: Request) -> Request {
  if not rest.is_empty() { fail Refusal.bad_arguments }
  request
}

// Returns the first word, and all that follows it.
fn split_word(text: Str) -> (Str, Str) {
  (word, rest) = text.trim().cut(' ')
  (word, (rest else "").trim())
}

// ## Replies

// The reply that a request is owed, once it has been carried out. OPEN and each change are owed the
// reply to STATUS.
pub type Reply = to_query(Query) | to_refresh(dropped: List<NamedChoice>)

pub data Suggestion { facet: Text, value: Text, total: Int }

pub data Status is Json {
  snapshot: Text,
  total: Int,
  filters: List<NamedChoice>,
  try_removing: List<Suggestion>,
  dropped: List<NamedChoice>? = none,  // Only the reply to REFRESH has this.
}

pub data Facets is Json { facets: List<NamedFacet> }

// `count` is none if the choice can't be added.
pub data ChoiceCount { facet: Text, value: Text, count: Int?, selected: Bool }
pub ChoiceCount is Json { writes_null = true }

pub data Counts is Json { total: Int, choices: List<ChoiceCount> }

// `sku` and `price` are those of the product's cheapest matching variant.
pub data Listing { id: Text, name: Text, sku: Text, price: Int }
pub data Page is Json { total: Int, page: Int, pages: Int, products: List<Listing> }

data Failure is Json { error: Text }

pub fn error_line(code: Str) -> Text { "{json.encode(Failure { error: code })}\n" }
