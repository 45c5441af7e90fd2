fn refusal(text: Str) -> Text {
  _ = parse(text) catch problem { return problem.describe() }
  "accepted"
}

test "reads each kind of declaration" {
  text = """
    # Comments and blank lines are skipped.

    outside river town
    junction inlet
    tank clearwell gauge 5
    tank sump
    pipe raw river -> inlet meter 1% + 2  # the intake
    pipe supply clearwell -> town
    """
  expect parse(text) == Plant {
    places: ["outside", "inlet", "clearwell", "sump"],
    links: [
      Link { name: "clearwell", from: 2, to: 0, meter: Tolerance { margin: 5000 }, kind: :storage },
      Link { name: "sump", from: 3, to: 0, kind: :storage },
      Link { name: "raw", from: 0, to: 1, meter: Tolerance { share: 1000, margin: 2000 } },
      Link { name: "supply", from: 2, to: 0 },
    ],
  }
}

test "accepts a file from Windows" {
  expect parse("\u{feff}tank a gauge 1\r\ntank b\r\n") == parse("tank a gauge 1\ntank b")
}

test "says where a mistake is, and what it is" {
  expect refusal("") == "the plant has no meters"
  expect refusal("\nvalve v")
    == "line 2: expected 'outside', 'junction', 'tank' or 'pipe', not 'valve'"
  expect refusal("junction") == "line 1: expected a name after 'junction'"
  expect refusal("pipe p a b") == "line 1: expected 'pipe NAME FROM -> TO'"
  expect refusal("junction a\npipe p a -> b")
    == "line 2: no place named 'b' is declared above this line"
  expect refusal("outside a\ntank a") == "line 2: there's already a place named 'a'"
  expect refusal("tank a\npipe a a -> a") == "line 2: there's already a pipe or tank named 'a'"
  expect refusal("tank a meter 1") == "line 1: expected 'gauge TOLERANCE', not 'meter'"
  expect refusal(each("tank a gauge", "tank a gauge 1 2", "tank a gauge -1"))
    == "line 1: expected a tolerance such as '2%', '15' or '2% + 15'"
  expect refusal(each("junction a, b", "tank a\u{1b}[0m"))
    == "line 1: a name can't contain a comma, a # or a control character"
}

test "a # in a name is refused, and doesn't hide the rest of the line" {
  expect refusal("tank a gauge 1\ntank basin#1 gauge 1").starts_with("line 2: a name can't contain")
  expect refusal("outside town\ntank a gauge 1\npipe p a -> town#2 meter 1")
    == "line 3: no place named 'town#2' is declared above this line"
}

test "a name is read whole, with all that follows it, or else the file is refused" {
  name = "n{Char(u8(each(33..127)))}{each("", "1")}"
  meter = Tolerance { margin: 1000 }
  (declaration, places, link) = each<(Text, List<Text>, Link?)>(
    ("junction {name} k", [name, "k"], none),
    ("tank {name} gauge 1", [name], Link { name, from: 2, to: 0, meter, kind: :storage }),
    ("pipe {name} t -> t meter 1", [], Link { name, from: 1, to: 1, meter }),
    ("outside {name}\npipe p t -> {name} meter 1", [], Link { name: "p", from: 1, to: 0, meter }),
  )

  plant = parse("tank t gauge 1\n{declaration}") catch _ {
    expect name.contains(",") or name.contains("#") or declaration.starts_with("pipe n* ")
    return
  }

  expect plant.places[2..] == places and plant.links.get(1) == link
}

test "a gauge or a meter on any line is fitted, or else that line is refused" {
  declaration = each(
    "outside",
    "outside a",
    "junction",
    "junction a",
    "junction a b",
    "tank a",
    "pipe a t -> t",
  )
  instrument = "{each("gauge", "meter")} {each("5", "1%", "1% + 2", "", "5 c")}"
  plant = parse("tank t gauge 1\n{declaration} {instrument}") catch problem {
    expect problem.line == 2
    return
  }

  expect plant.meters().size == 2
}

test "gauge and meter are still good words in a comment, within a name, or for a tank or a pipe" {
  expect refusal(
    "junction meters gauge_house # meter\ntank meter gauge 1\npipe gauge meter -> meters"
  ) == "accepted"
}

test "the report's marks are only refused where they'd make a pipe look like something else" {
  declaration = each(
    "pipe change t -> t",
    "pipe exchange(t) t -> t",
    "pipe *a t -> t",
    "tank a*",
    "tank change(t)",
    "junction change(t) a*",
  )

  expect refusal("tank t gauge 1\n{declaration}") == "accepted"
}

test "a damaged line is read or refused, with no panic" (position: u8, inserted: Text) {
  text = "outside a\njunction b\ntank c gauge 1\npipe d a -> b meter 1% + 2\n"
  at = Int(position) % text.size
  _ = refusal(text[..at] + inserted + text[at + 1..])
}
