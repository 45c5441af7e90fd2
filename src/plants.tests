// The small plants that several files of tests use, as an operator would describe them.

// Three meters in a line, with these tolerances. An empty one leaves its pipe unmetered.
pub fn mains_with(inlet: Str, middle: Str, outlet: Str) -> Text {
  """
    outside river town
    junction a b
    pipe in river -> a{metered(inlet)}
    pipe mid a -> b{metered(middle)}
    pipe out b -> town{metered(outlet)}
    """
}

fn metered(tolerance: Str) -> Text {
  if tolerance.is_empty() { "" } else { " meter {tolerance}" }
}

pub const mains: Text = mains_with("1%", "1%", "1%")

// Each of its checks can pass while their sum fails.
pub const rough_middle: Text = mains_with("1", "10", "1")

// It has one check, which can't tell `in` from `out`.
pub const unmetered_middle: Text = mains_with("1", "", "1")

// The meter `a` leads into a junction, and `b` out of it.
pub fn one_junction(a: Str, b: Str) -> Text {
  "outside o\njunction j\npipe a o -> j meter {a}\npipe b j -> o meter {b}"
}

pub const exact_tank = """
  outside river town
  tank t gauge 0
  pipe in river -> t meter 0
  pipe out t -> town meter 0
  """
