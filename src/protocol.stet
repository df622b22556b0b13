// A request is one datagram that holds a JSON object, and so is its reply. A request gives either a
// message's length or its text, and each kind has its own answer.
import json { Json }
import ./characters
import ./directory { Directory }
import ./messages { Alphabet, Label, Message, Parts }
import ./numbers { Number }
import ./routes { Offer, Price, RouteName }
import ./splits { Splits }

pub const max_datagram_size = 65_507  // The most that UDP carries over IPv4.
const max_id_size = 256

data LengthRequest { number: Number, message: Message, parts: Parts }

data TextRequest {
  number: Number,
  message: Message,
  alphabet: Alphabet,
  parts: Parts,
  splits: Splits,
  not_gsm7: List<Char>,
}

type Refusal =
  | bad_number
  | bad_label
  | bad_length
  | bad_text
  | bad_alphabet
  | too_long
  | unknown_number

// A request by length has one alphabet, so its offers don't repeat that or the parts.
data BriefOffer { route: RouteName, price: Price, total: Int }

// A reply has no `id`, so it can't be taken for a request. Otherwise one forged datagram could set
// two servers answering each other forever.
data LengthAnswered is Json {
  reply_to: Text,
  number: Text,
  carrier: Text,
  parts: Parts,
  routes: List<BriefOffer>,
}

data TextAnswered is Json {
  reply_to: Text,
  number: Text,
  carrier: Text,
  alphabet: Alphabet,
  parts: Parts,
  splits: Splits,
  not_gsm7: List<Char>,
  routes: List<Offer>,
}

data Refused is Json { reply_to: Text, error: Refusal }

// Returns none if the datagram isn't a request.
pub fn reply(directory: Directory, datagram: [u8], now: Moment) -> Text? {
  claim never panics

  // Every request gets a reply, which is JSON for its answer or else for its refusal.
  claim if json.parse(datagram) returns fields
      and fields.at("id").as_text() is some(id)
      and id.size <= 256 {
    result is some(text) and is_reply_to(text, directory, id, fields.root(), now)
  } else {
    result is none
  }

  fields = json.parse(datagram) catch _ { return none }
  id = try fields.at("id").as_text()
  if id.size > max_id_size { return none }

  encode_answer(directory, id, fields.root(), now) catch error {
    json.encode(Refused { reply_to: id, error })
  }
}

fn encode_answer(directory: Directory, id: Str, fields: json.Node, now: Moment) -> Text
    fails Refusal {
  if is_text_request(fields) {
    json.encode(answer_text(directory, id, read_text_request(fields), now))
  } else {
    json.encode(answer_length(directory, id, read_length_request(fields), now))
  }
}

// A field that's null is still present.
fn is_text_request(fields: json.Node) -> Bool {
  fields.get("length") is none and fields.get("text") is not none
}

spec fn is_reply_to(
  text: Str,
  directory: Directory,
  id: Str,
  fields: json.Node,
  now: Moment,
) -> Bool {
  {
    if fields.get("text") is not none and fields.get("length") is none {
      json.spells(text, answer_text(directory, id, read_text_request(fields), now))
    } else {
      json.spells(text, answer_length(directory, id, read_length_request(fields), now))
    }
  } catch error {
    json.spells(text, Refused { reply_to: id, error })
  }
}

fn read_length_request(fields: json.Node) -> LengthRequest fails Refusal {
  spec sent_number = fields.at("number").as_text() else ""
  spec sent_label = fields.at("label").as_text() else ""
  spec sent_length = fields.at("length").as_int() else -1
  spec sent_name = fields.at("alphabet").as_text() else ""
  spec sent_alphabet = if sent_name == "gsm7" { Alphabet.gsm7 } else { Alphabet.ucs2 }

  // **Refusals.** The first fault in README.md's table is named, and a request with none is read
  // as it was sent.
  claim if numbers.normalize(sent_number) is none {
    fails :bad_number
  } else if sent_label == "" {
    fails :bad_label
  } else if sent_length < 0 {
    fails :bad_length
  } else if sent_name != "gsm7" and sent_name != "ucs2" {
    fails :bad_alphabet
  } else if messages.billable_parts(sent_length, sent_alphabet) is none {
    fails :too_long
  } else {
    succeeds
      and result.number == numbers.normalize(sent_number)
      and result.message.label == sent_label
      and result.parts == messages.billable_parts(sent_length, sent_alphabet)
      and result.message.parts_in(sent_alphabet) == result.parts
      and every other: Alphabet {
        other == sent_alphabet or result.message.parts_in(other) is none
      }
  }

  number = read_number(fields)
  label = read_label(fields)
  length = fields.at("length").as_int() else fail :bad_length
  if length < 0 { fail :bad_length }
  alphabet = read_alphabet(fields)
  parts = messages.billable_parts(length, alphabet) else fail :too_long
  LengthRequest { number, message: Message.only_in(alphabet, label, parts), parts }
}

fn read_text_request(fields: json.Node) -> TextRequest fails Refusal {
  spec sent_number = fields.at("number").as_text() else ""
  spec sent_label = fields.at("label").as_text() else ""
  spec sent_text = (fields.at("text").as_text() else "").char_list()
  spec allows_gsm7 = fields.get("alphabet") is none or fields.at("alphabet").as_text() == "gsm7"
  spec allows_ucs2 = fields.get("alphabet") is none or fields.at("alphabet").as_text() == "ucs2"
  spec gsm7 = if allows_gsm7 { splits.split(sent_text, :gsm7) } else { none }
  spec ucs2 = if allows_ucs2 { splits.split(sent_text, :ucs2) } else { none }

  // **Refusals.** The first fault in README.md's table is named. With none, the message has parts
  // in just the usable alphabets, and as many as its splits do.
  claim if numbers.normalize(sent_number) is none {
    fails :bad_number
  } else if sent_label == "" {
    fails :bad_label
  } else if fields.at("text").as_text() is none {
    fails :bad_text
  } else if not (allows_ucs2 or allows_gsm7 and characters.can_spell_all(sent_text, :gsm7)) {
    fails :bad_alphabet
  } else if gsm7 is none and ucs2 is none {
    fails :too_long
  } else {
    succeeds
      and result.number == numbers.normalize(sent_number)
      and result.message.label == sent_label
      and result.message.parts_in(:gsm7) == gsm7?.size
      and result.message.parts_in(:ucs2) == ucs2?.size
      and (result.alphabet is :gsm7) == (gsm7 is not none)
      and result.parts == (gsm7 else ucs2)?.size
      and result.splits.gsm7 == gsm7
      and result.splits.ucs2 == ucs2
      and result.not_gsm7 == characters.not_gsm7(sent_text)
  }

  number = read_number(fields)
  label = read_label(fields)
  text = fields.at("text").as_text()?.char_list() else fail :bad_text
  only: Alphabet? = if fields.get("alphabet") is none { none } else { read_alphabet(fields) }
  if only is some(chosen) and not characters.can_spell_all(text, chosen) { fail :bad_alphabet }

  usable = splits.usable(text, only)
  message = Message { label, gsm7_parts: usable.gsm7?.size, ucs2_parts: usable.ucs2?.size }
  alphabet: Alphabet = if usable.gsm7 is not none { :gsm7 } else { :ucs2 }
  parts = message.parts_in(alphabet) else fail :too_long
  not_gsm7 = characters.not_gsm7(text)
  TextRequest { number, message, alphabet, parts, splits: usable, not_gsm7 }
}

fn read_number(fields: json.Node) -> Number fails Refusal {
  typed = fields.at("number").as_text() else fail :bad_number
  numbers.normalize(typed) else fail :bad_number
}

fn read_label(fields: json.Node) -> Label fails Refusal {
  text = fields.at("label").as_text() else fail :bad_label
  Label.of(text) else fail :bad_label
}

fn read_alphabet(fields: json.Node) -> Alphabet fails Refusal {
  name = fields.at("alphabet").as_text() else fail :bad_alphabet
  Alphabet.from_name(name) else fail :bad_alphabet
}

fn answer_length(
  directory: Directory,
  id: Str,
  request: LengthRequest,
  now: Moment,
) -> LengthAnswered fails Refusal {
  spec current = directory.carriers.carrier_at(request.number, now)

  // **Answers.** The routes are for the carrier that's named, and for the request's own message.
  claim if current is some(named) {
    offers = directory.routes.offers(named, request.message)
    succeeds
      and result.reply_to == id
      and result.number == "+254" + request.number
      and result.carrier == named
      and result.parts == request.parts
      and result.routes.size == offers.size
      and every i, offer in offers {
        result.routes[i]
          == BriefOffer { route: offer.route, price: offer.price, total: offer.total }
      }
  } else {
    fails :unknown_number
  }

  LengthRequest { number, message, parts } = request
  carrier = directory.carriers.carrier_at(number, now) else fail :unknown_number
  LengthAnswered {
    reply_to: id,
    number: numbers.international(number),
    carrier,
    parts,
    routes: brief(directory.routes.offers(carrier, message)),
  }
}

// This moves each route's name, which `map` would copy.
fn brief(take offers: List<Offer>) -> List<BriefOffer> {
  var briefs = List<BriefOffer>()
  briefs.reserve(offers.size)
  for offer in take offers {
    briefs.push(BriefOffer { route: offer.route, price: offer.price, total: offer.total })
  }

  briefs
}

fn answer_text(directory: Directory, id: Str, request: TextRequest, now: Moment) -> TextAnswered
    fails Refusal {
  // **Answers.** The routes are for the carrier that's named, and for the request's own text.
  claim if directory.carriers.carrier_at(request.number, now) is some(named) {
    succeeds
      and result.reply_to == id
      and result.number == "+254" + request.number
      and result.carrier == named
      and result.alphabet == request.alphabet
      and result.parts == request.parts
      and result.splits == request.splits
      and result.not_gsm7 == request.not_gsm7
      and result.routes == directory.routes.offers(named, request.message)
  } else {
    fails :unknown_number
  }

  carrier = directory.carriers.carrier_at(request.number, now) else fail :unknown_number
  TextAnswered {
    reply_to: id,
    number: numbers.international(request.number),
    carrier,
    alphabet: request.alphabet,
    parts: request.parts,
    splits: request.splits,
    not_gsm7: request.not_gsm7,
    routes: directory.routes.offers(carrier, request.message),
  }
}

// Two requests that differ just in how the number is spelled get the same reply, byte for byte.
pub proof fn spellings_get_one_reply(
  directory: Directory,
  first: [u8],
  second: [u8],
  number: Number,
  now: Moment,
) {
  claim if json.parse(first) returns a
      and json.parse(second) returns b
      and numbers.is_spelling(a.root().at("number").as_text() else "", number)
      and numbers.is_spelling(b.root().at("number").as_text() else "", number)
      and a.at("id").as_text() == b.at("id").as_text()
      and a.root().at("label").as_text() == b.root().at("label").as_text()
      and a.root().at("length").as_int() == b.root().at("length").as_int()
      and a.root().at("alphabet").as_text() == b.root().at("alphabet").as_text()
      and is_text_request(a.root()) == is_text_request(b.root())
      and (not is_text_request(a.root()) or have_same_text_fields(a.root(), b.root())) {
    reply(directory, first, now) == reply(directory, second, now)
  }
}

spec fn have_same_text_fields(a: json.Node, b: json.Node) -> Bool {
  a.at("text").as_text() == b.at("text").as_text()
    and (a.get("alphabet") is none) == (b.get("alphabet") is none)
}
