// Reads the description of a plant, which has one declaration on each line:
//
//     outside NAME...
//     junction NAME...
//     tank NAME [gauge TOLERANCE]
//     pipe NAME FROM -> TO [meter TOLERANCE]
//
// A word that starts with # begins a comment.
import ./plant { Link, Plant, outside }
import ./problem { Problem }
import ./volume { Tolerance }

type Parser {
  line: Int = 0,
  places: List<Text> = ["outside"],
  place_by_name: Map<Text, Size> = Map(),
  links: List<Link> = [],
  link_names: Set<Text> = Set(),
}

pub fn parse(text: Str) -> Plant {
  var parser = Parser {}
  for line in text.trim_prefix("\u{feff}").lines() {
    parser.line += 1
    words = line.words().list()
    comment = words.find_where(word => word.starts_with("#")) else words.size
    parser.declare(words[..comment])
  }

  if not parser.links.any(link => link.is_metered()) {
    fail Problem { line: none, message: "the plant has no meters" }
  }

  Plant { places: parser.places, links: parser.links }
}

fn Parser.declare(edit self, words: [Str]) {
  match words {
    [] => {}
    ["outside", _, ..] => {
      @check_unmetered(words)
      for name in words[1..] { @name_place(name, outside) }
    }
    ["junction", _, ..] => {
      @check_unmetered(words)
      for name in words[1..] { _ = @add_place(name) }
    }
    ["tank", name, ..] => {
      meter = @meter("gauge", words[2..])
      tank = @add_place(name)
      @add_link(Link { name, from: tank, to: outside, meter, kind: :storage })
    }
    ["pipe", name, from, "->", to, ..] => {
      @check_pipe_name(name)
      meter = @meter("meter", words[5..])
      @add_link(Link { name, from: @place(from), to: @place(to), meter })
    }
    ["outside" | "junction" | "tank"] => fail @problem("expected a name after '{words[0]}'")
    ["pipe", ..] => fail @problem("expected 'pipe NAME FROM -> TO'")
    else => fail @problem("expected 'outside', 'junction', 'tank' or 'pipe', not '{words[0]}'")
  }
}

fn Parser.meter(self, keyword: Str, words: [Str]) -> Tolerance? {
  if words.is_empty() { return none }
  if words[0] != keyword {
    fail @problem("expected '{keyword} TOLERANCE', not '{words[0]}'")
  }

  tolerance = volume.parse_tolerance(words[1..].join(" "))
    else fail @problem("expected a tolerance such as '2%', '15' or '2% + 15'")
  tolerance
}

// In a list of names, a meter and its tolerance would be taken for more of them.
fn Parser.check_unmetered(self, words: [Str]) {
  for word in words {
    if word is "gauge" | "meter" {
      fail @problem(
        "'{word}' can't be on this line: only a tank has a gauge and only a pipe has a meter"
      )
    }
  }
}

fn Parser.place(self, name: Str) -> Size {
  @place_by_name.get(name) else fail @problem("no place named '{name}' is declared above this line")
}

fn Parser.add_place(edit self, name: Str) -> Size {
  place = @places.size
  @name_place(name, place)
  @places.push(name)
  place
}

fn Parser.name_place(edit self, name: Str, place: Size) {
  @check_name(name)
  if @place_by_name.has(name) { fail @problem("there's already a place named '{name}'") }
  @place_by_name[name] = place
}

fn Parser.add_link(edit self, take link: Link) {
  @check_name(link.name)
  if @link_names.has(link.name) {
    fail @problem("there's already a pipe or tank named '{link.name}'")
  }

  @link_names.add(link.name)
  @links.push(link)
}

// The report prints names as they are, in lists that commas separate. A # that's joined to a
// name may have been meant to begin a comment.
fn Parser.check_name(self, name: Str) {
  for char in name.chars {
    if char is ',' | '#' or char.is_unsafe_to_print() {
      fail @problem("a name can't contain a comma, a # or a control character")
    }
  }
}

// A tank's name needs no such check, as the report prints it inside brackets.
fn Parser.check_pipe_name(self, name: Str) {
  if name.starts_with("change(") {
    fail @problem("a pipe's name can't begin with 'change(', which marks a tank in the report")
  }

  if name.ends_with("*") {
    fail @problem("a pipe's name can't end with '*', which marks an inferred flow in the report")
  }
}

fn Parser.problem(self, message: Str) -> Problem { Problem { line: @line, message } }
