// A street with a route that crosses it, which is what a link holds.
import bytes { Bytes }
import codec
import crc
import ../rules/route { Route }
import ./own { Own, crosses }
import ./plan { Draft, Flaw, Plan }

pub type Dare { pub readonly plan: Plan, pub readonly route: Route }
  // A friend can trust that it's possible.
  claim crosses(@route, @plan)

// This is the only way to make one, and it plays the route from the start.
pub fn Dare.checked(design: Plan, way: Route) -> Dare? {
  claim (result is not none) == crosses(way, design)
  claim if result is some(dare) { dare.plan == design and dare.route == way }

  if crosses(way, design) { Dare { plan: design, route: way } } else { none }
}

// What a link says, which may be anything.
data Letter { street: Draft, route: Route }
Letter is Bytes

// It's safe in an address, and ends with a checksum.
fn Letter.to_code(self) -> Text {
  var body = bytes.encode(self)
  body.put_be32(crc.crc32(0, body))
  codec.base64_url(body)
}

fn Letter.from_code(code: Str) -> Letter? {
  whole = try codec.from_base64_exact(code, codec.base64_url_safe)
  if whole.size < 4 { return none }

  body = whole[..whole.size - 4]
  if whole.be32(body.size) == crc.crc32(0, body) { bytes.try_decode<Letter>(body) } else { none }
}

pub fn Dare.to_code(self) -> Text { Letter { street: @plan.draft, route: @route }.to_code() }

pub type Refusal = damaged | breaks_a_limit(Flaw) | too_slow | does_not_cross

pub fn Refusal.reason(self) -> Text {
  match self {
    :damaged => "It's damaged, or was cut short."
    :breaks_a_limit(flaw) => "Its street breaks a limit. {flaw.reason}"
    :too_slow => "Its moves take over five minutes."
    :does_not_cross => "Its moves don't paint every sign."
  }
}

pub fn Dare.from_code(code: Str) -> Dare fails Refusal {
  letter = Letter.from_code(code) else fail Refusal.damaged
  design = Plan(letter.street) catch flaw { fail Refusal.breaks_a_limit(flaw) }
  if letter.route.ticks() > route.most_ticks { fail Refusal.too_slow }
  Dare.checked(design, letter.route) else fail Refusal.does_not_cross
}

// What's stored for the street, given what the player had of it before.
pub fn Dare.taken_up(self, before: Own?) -> Own {
  proved require if before is some(had) { had.plan == @plan }
  claim result.plan == @plan and result.best == before?.best
  claim result.route
    == if before?.route is some(kept) and kept.ticks() <= @route.ticks() { kept } else { @route }

  had = before else Own { plan: @plan }
  if had.is_beaten_by(@route) { Own { ..had, route: @route } } else { had }
}
