// A model of the policy. It works from the values here, and calls none of the program's functions.
import server/scenarios { write_file }

// There are only four each of tags, regions, AS numbers, classes and customers, so they often meet.
pub type Small = Int where 0 <= it <= 3

// These are in order, from the loosest to the strictest.
pub table Wish | words: Str {
  nothing      | "announce"
  prepend_2    | "prepend 2"
  prepend_10   | "prepend 10"
  no_announce  | "no-announce"
  discard      | "discard"
}

pub type Reach = everywhere | region(Small) | as_number(Small)
pub data Published { wish: Wish, reach: Reach }
pub data Session { region: Small, as_number: Small }

// If `is_all`, the listed tags are the exceptions.
pub data Class { is_all: Bool, listed: List<Small> }

// Tag 1:N is `tags[N]`, peer pN is `sessions[N]`, and class cN is `classes[N]`. Customers have the
// same names as classes. A grant is a customer and a tag, and a membership a customer and a class.
pub data Network {
  tags: [Published; 4],
  sessions: List<Session>,
  classes: [Class; 4],
  grants: List<(Small, Small)>,
  memberships: List<(Small, Small)>,
} where sessions.size > 0

fn Network.is_published(self, tag: Small) -> Bool { @tags[tag].wish is not :nothing }

fn Network.is_granted(self, customer: Small, tag: Small) -> Bool {
  @is_published(tag) and @grants.has((customer, tag))
}

fn Network.is_in_class(self, class: Small, tag: Small) -> Bool {
  @is_published(tag) and @classes[class].listed.has(tag) != @classes[class].is_all
}

fn Network.is_inherited(self, customer: Small, tag: Small) -> Bool {
  @memberships.any(((member, class)) => member == customer and @is_in_class(class, tag))
}

fn Network.is_allowed(self, customer: Small, tag: Small) -> Bool {
  @is_granted(customer, tag) or @is_inherited(customer, tag)
}

fn Network.has_member(self, class: Small) -> Bool {
  @memberships.any(((_, joined)) => joined == class)
}

// The same network, with each customer's allowed tags all on its own line.
pub fn Network.spelled_out(self) -> Network {
  var grants = List<(Small, Small)>()
  for customer in 0..4 {
    for tag in 0..4 {
      if @is_allowed(customer, tag) { grants.push((customer, tag)) }
    }
  }

  Network { ..self, grants, memberships: [] }
}

pub fn Network.write_inputs(self) {
  var scheme_file = "regions r0 r1 r2 r3\n", peers_file = "", customers_file = ""
  for tag, published in @tags {
    scope = match published.reach {
      :everywhere => ""
      :region(number) => "region r{number}"
      :as_number(number) => "as {number + 1}"
    }

    match published.wish {
      :nothing => {}
      :discard => scheme_file.add("1:{tag} discard\n")
      else => scheme_file.add("1:{tag} {published.wish.words} {scope}\n")
    }
  }

  for index, session in @sessions {
    peers_file.add("peer p{index}\naddress 2001:db8::{index}\npassword Secret{index}\n")
    peers_file.add("region r{session.region}\nas {session.as_number + 1}\n")
  }

  var classes_file = ""
  for index, class in reverse @classes {
    listed = class.listed.filter(tag => @is_published(tag)).map(tag => " 1:{tag}").join("")
    form = if not class.is_all { "" } else if listed == "" { " all" } else { " all except" }
    classes_file.add("class c{index}{form}{listed}\n")
  }

  for customer in reverse 0..4 {
    customers_file.add("customer c{customer}")
    for (member, class) in @memberships {
      if member == customer { customers_file.add(" @c{class}") }
    }

    for (holder, tag) in @grants {
      if holder == customer and @is_granted(holder, tag) { customers_file.add(" 1:{tag}") }
    }

    customers_file.add("\n")
  }

  write_file("scheme.txt", scheme_file)
  write_file("peers.txt", peers_file)
  write_file("classes.txt", classes_file)
  write_file("customers.txt", customers_file)
}

fn Network.wish_towards(self, session: Session, tag: Small) -> Wish {
  Published { wish, reach } = @tags[tag]
  reaches = wish is :discard
    or reach is :everywhere
    or reach == :region(session.region)
    or reach == :as_number(session.as_number)
  if reaches { wish } else { :nothing }
}

pub fn Network.strictest_wish(self, session: Session, customer: Small, route: [Small]) -> Wish {
  var strictest = Wish.nothing
  for tag in route {
    wish = @wish_towards(session, tag)
    if @is_allowed(customer, tag) and Int(wish) > Int(strictest) { strictest = wish }
  }

  strictest
}

pub fn Network.blocks(self) -> Text {
  var text = ""
  for class in 0..4 {
    if not @has_member(class) { continue }
    text.add("class c{class} \{\n")
    for customer in 0..4 {
      if @memberships.has((customer, class)) { text.add("  member c{customer}\n") }
    }

    text.add("}\n\n")
  }

  text
}

pub fn Network.rules(self, session: Session) -> Text {
  var text = ""
  for wish in reverse Wish.all[1..] {
    var for_classes = "", for_customers = ""
    for holder in 0..4 {
      for tag in 0..4 {
        if @wish_towards(session, tag) != wish { continue }
        rule = "c{holder} tag 1:{tag} {wish.words}\n"
        if @has_member(holder) and @is_in_class(holder, tag) { for_classes.add("    from @{rule}") }
        if @is_granted(holder, tag) and not @is_inherited(holder, tag) {
          for_customers.add("    from {rule}")
        }
      }
    }

    text.add(for_classes + for_customers)
  }

  text
}
