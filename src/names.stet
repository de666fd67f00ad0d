// Domains and email addresses. Each has one spelling, so that a rule can't be dodged with another,
// such as "GMail.com.".

// At least two labels, in lower-case ASCII, with no final dot.
pub type Domain { pub readonly name: Text }

pub Domain is Equal

pub Domain is Shown, FromText {
  misfit = "must be a domain name in ASCII, such as example.com"
  fn text(self) -> Text { @name }

  fn read(text: Str) -> Domain? {
    name = text.trim_suffix(".").lower_ascii()
    if is_domain(name) { Domain { name } } else { none }
  }
}

fn is_domain(name: Str) -> Bool {
  (_, top_label) = name.cut_last('.')

  // A last label of digits would make it an IP address.
  name.size <= 253
    and name.split('.').all(is_label)
    and top_label is some(top)
    and not top.bytes.all(byte => byte.is_digit())
}

fn is_label(label: Str) -> Bool {
  1 <= label.size <= 63
    and label.bytes.all(byte => byte is 'a'..='z' | '0'..='9' | '-')
    and not label.starts_with("-")
    and not label.ends_with("-")
}

// Whether `inner` is the domain `outer`, or is anywhere below it.
pub spec fn is_within(inner: [u8], outer: [u8]) -> Bool {
  inner.ends_with(outer) and (inner.size == outer.size or inner[inner.size - outer.size - 1] == '.')
}

// Returns the name and each one that it's below, longest first: "eu.acme.com", "acme.com", "com".
pub fn Domain.enclosing(self) -> List<Text> {
  claim every outer in result { is_within(@name, outer) }
  claim every outer: Text {
    if is_within(@name, outer) { result.has(outer) }
  }

  var names: List<Text> = [@name]
  for at, byte in @name.bytes {
    invariant every outer: Text {
      if is_within(@name, outer) and outer.size >= @name.size - at { names.has(outer) }
    }

    if byte == '.' { names.push(@name[at + 1..]) }
  }

  names
}

// Returns the most specific of the map's domains that this one is within. It also looks up a bare
// last label, such as "com", which is never found.
pub fn Domain.nearest_in<V>(self, known: Map<Domain, V>) -> Domain? {
  if known.has(self) { return self }
  for at, byte in @name.bytes {
    // None of the longer names was known, so the first that's found is the most specific.
    invariant every other, _ in known {
      if is_within(@name, other.name) { other.name.size < @name.size - at }
    }

    if byte != '.' { continue }
    outer = Domain { name: @name[at + 1..] }
    if known.has(outer) { return outer }
  }

  none
}

pub fn Domain.covers(self, other: Domain) -> Bool {
  claim result == is_within(other.name, @name)

  other.name == @name or other.name.ends_with(".{@name}")
}

// In lower case throughout, since no mail service that a desk meets tells Ann from ann.
pub type Email { mailbox: Text, pub readonly domain: Domain }

pub Email is Equal

pub Email is Shown, FromText {
  misfit = "must be an email address in ASCII, such as ann@example.com"
  fn text(self) -> Text { "{@mailbox}@{@domain}" }

  fn read(text: Str) -> Email? {
    (mailbox, rest) = text.cut('@')
    if not is_mailbox(mailbox) { return none }
    Email { mailbox: mailbox.lower_ascii(), domain: try Domain.read(try rest) }
  }
}

const mailbox_marks = ascii_set("!#$%&'*+-/=?^_`\{|}~")

fn is_mailbox(mailbox: Str) -> Bool {
  mailbox.size <= 64 and mailbox.split('.').all(word => {
    word != ""
      and word.bytes.all(byte => byte.is_letter() or byte.is_digit() or mailbox_marks.has(byte))
  })
}
