// What goes over the wire. A request is a line of words, and its reply is a line of JSON.
import json { Json }
import ./pages { Order, PageNumber, PageSize }
import ./products { Facet }
import ./refusal { Refusal }
import ./selection { SavedName }

// ## Requests

pub type Request = open | command(Command)

// What a session can do once it's open.
pub type Command =
  | status
  | add(NamedChoice)
  | remove(NamedChoice)
  | clear
  | back
  | save(SavedName)
  | restore(SavedName)
  | forget(SavedName)
  | counts(List<Facet>)
  | page(PageRequest)

pub data NamedChoice { facet: Facet, value: Text }

pub data PageRequest { order: Order, number: PageNumber, size: PageSize }

const default_page_size = 20

pub fn parse(line: [u8]) -> Request fails Refusal {
  (word, rest) = split_word(line.utf8() else fail Refusal.unknown_command)
  verb = word.upper_ascii()
  if verb != "OPEN" { return :command(parse_command(verb, rest)) }

  check_empty(rest)
  :open
}

fn parse_command(verb: Str, rest: Str) -> Command {
  match verb {
    "STATUS" => {
      check_empty(rest)
      :status
    }
    "ADD" => :add(parse_choice(rest))
    "REMOVE" => :remove(parse_choice(rest))
    "CLEAR" => {
      check_empty(rest)
      :clear
    }
    "BACK" => {
      check_empty(rest)
      :back
    }
    "SAVE" => :save(parse_name(rest))
    "RESTORE" => :restore(parse_name(rest))
    "FORGET" => :forget(parse_name(rest))
    "COUNTS" => :counts(if rest.is_empty() { Facet.all } else { [parse_facet(rest)] })
    "PAGE" => :page(parse_page(rest) else fail Refusal.bad_arguments)
    else => fail Refusal.unknown_command
  }
}

// The value is the rest of the line, so it may contain spaces.
fn parse_choice(text: Str) -> NamedChoice {
  (facet, value) = split_word(text)
  if value.is_empty() { fail Refusal.bad_arguments }
  NamedChoice { facet: parse_facet(facet), value }
}

fn parse_page(text: Str) -> PageRequest? {
  (order, rest) = split_word(text)
  (number, size) = split_word(rest)
  PageRequest {
    order: try Order.from_name(order),
    number: try PageNumber.of(try number.to_int()),
    size: if size.is_empty() { default_page_size } else { try PageSize.of(try size.to_int()) },
  }
}

fn parse_name(text: Str) -> SavedName { SavedName.of(text) else fail Refusal.bad_arguments }

fn parse_facet(name: Str) -> Facet { Facet.from_name(name) else fail Refusal.bad_arguments }

fn check_empty(rest: Str) {
  if not rest.is_empty() { fail Refusal.bad_arguments }
}

// Returns the first word, and all that follows it.
fn split_word(text: Str) -> (Str, Str) {
  (word, rest) = text.trim().cut(' ')
  (word, (rest else "").trim())
}

// ## Replies

pub data Suggestion { facet: Facet, value: Text, total: Int }

pub data Status is Json {
  snapshot: Text,
  total: Int,
  filters: List<NamedChoice>,
  try_removing: List<Suggestion>,
}

pub data ChoiceCount { facet: Facet, value: Text, count: Int, selected: Bool }
pub data Counts is Json { total: Int, choices: List<ChoiceCount> }

// `sku` and `price` are those of the product's cheapest matching variant.
pub data Listing { id: Text, name: Text, sku: Text, price: Int }
pub data Page is Json { total: Int, page: Int, pages: Int, products: List<Listing> }

data Failure is Json { error: Text }

pub fn error_line(code: Str) -> Text { "{json.encode(Failure { error: code })}\n" }
