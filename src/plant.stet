// A plant as a network. Places and links are known by their positions in its lists.
import ./volume { Tolerance }

// All sources and destinations are one place, since nothing has to balance at any one of them.
pub const outside = 0

// A tank's storage is a link from the tank to the outside, and its flow is the rise in the tank's
// contents. So a tank balances just as a junction does, and its gauge is one more meter.
pub type Kind = pipe | storage

pub data Link { name: Text, from: Size, to: Size, meter: Tolerance? = none, kind: Kind = :pipe }

pub data Plant { places: List<Text>, links: List<Link> }
  where places.size > outside
    and every link in links { link.from < places.size and link.to < places.size }

pub fn Link.is_metered(self) -> Bool { @meter is not none }

pub fn Plant.meters(self) -> List<Size> {
  claim every at: Size {
    result.has(at) == (@links.get(at) is some(link) and link.meter is not none)
  }

  @links_where(link => link.is_metered())
}

pub fn Plant.unmetered(self) -> List<Size> {
  claim every at: Size {
    result.has(at) == (@links.get(at) is some(link) and link.meter is none)
  }

  @links_where(link => not link.is_metered())
}

// The same plant, with a meter added to one link or taken off it.
pub fn Plant.with_meter(self, link: Size, meter: Tolerance?) -> Plant {
  claim result.places == @places
  claim result.links == @links.with_item_at(link, Link { ..@links[link], meter })

  var links = copy @links
  links[link].meter = meter
  Plant { places: @places, links }
}

// The same plant, as if these links had no meters.
pub fn Plant.without_meters(self, meters: [Size]) -> Plant {
  claim result.places == @places and result.links.size == @links.size
  claim every at, link in @links {
    result.links[at] == if meters.has(at) { Link { ..link, meter: none } } else { link }
  }

  var links = copy @links
  for meter in meters { links[meter].meter = none }
  Plant { places: @places, links }
}

fn Plant.links_where(self, is_wanted: fn(Link) -> Bool) -> List<Size> {
  var found = List<Size>()
  for at, link in @links {
    if is_wanted(link) { found.push(at) }
  }

  found
}
