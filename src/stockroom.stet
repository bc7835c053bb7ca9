// What's on the shelves, what's on order, and what a search matches.

pub type Status = stocked | ordered | fetched

// Any part of a name can be typed.
pub type Name = Text where not it.is_empty() and it.bytes.all(byte => byte is 'a'..='z')

pub data Item { name: Name, department: Name, status: Status = :stocked }

pub data Stockroom { departments: List<Name>, items: List<Item> }

pub spec fn Stockroom.has_every_shelf(self) -> Bool {
  every item in @items { @departments.has(item.department) }
}

pub spec fn Stockroom.is_on_order(self, at: Int) -> Bool {
  0 <= at < @items.size and @items[at].status is :ordered
}

// The list that a search looks through.
pub type Listing = everything | department(Text)

pub fn Listing.covers(self, department: Str) -> Bool {
  match self {
    :everything => true
    :department(name) => name == department
  }
}

// An item that has been fetched is in no list, so it stops getting in the way of other searches.
pub fn Item.matches(self, listing: Listing, fragment: [u8]) -> Bool {
  @status is not :fetched and listing.covers(@department) and @name.bytes.contains(fragment)
}

// What a search comes to. `sole` has the position of the match.
pub type Found = nothing | sole(Size) | several

pub fn Stockroom.find_item(self, listing: Listing, fragment: [u8]) -> Found {
  first = @items.find_where(item => item.matches(listing, fragment)) else return :nothing
  last = @items.find_last_where(item => item.matches(listing, fragment))
  if last == first { :sole(first) } else { :several }
}

pub fn Stockroom.find_department(self, fragment: [u8]) -> Found {
  first = @departments.find_where(name => name.bytes.contains(fragment)) else return :nothing
  last = @departments.find_last_where(name => name.bytes.contains(fragment))
  if last == first { :sole(first) } else { :several }
}

// The positions of the items that are still on order.
pub fn Stockroom.open_orders(self) -> List<Size> {
  claim every at in result { @is_on_order(at) }
  claim every at, item in @items {
    if item.status is :ordered { result.has(at) }
  }

  var positions = List<Size>()
  for at, item in @items {
    if item.status is :ordered { positions.push(at) }
  }

  positions
}
