// A request is one datagram that holds a JSON object, and so is its reply.
import json { Json }
import ./directory { Directory }
import ./messages { Alphabet, Label, Message, Parts }
import ./numbers { Number }
import ./routes { Offer, Price, RouteName }

pub const max_datagram_size = 65_507  // The most that UDP carries over IPv4.
const max_id_size = 256

data Request { number: Number, message: Message, parts: Parts }

type Refusal = bad_number | bad_label | bad_length | bad_alphabet | too_long | unknown_number

// A request by length has one alphabet, so its offers don't repeat that or the parts.
data BriefOffer { route: RouteName, price: Price, total: Int }

// A reply has no `id`, so it can't be taken for a request. Otherwise one forged datagram could set
// two servers answering each other forever.
data Answered is Json {
  reply_to: Text,
  number: Text,
  carrier: Text,
  parts: Parts,
  routes: List<BriefOffer>,
}

data Refused is Json { reply_to: Text, error: Refusal }

// Returns none if the datagram isn't a request.
pub fn reply(directory: Directory, datagram: [u8], now: Moment) -> Text? {
  claim never panics

  // Every request gets a reply, which is JSON for its answer or else for its refusal.
  claim if json.parse(datagram) returns fields
      and fields.at("id").as_text() is some(id)
      and id.size <= 256 {
    result is some(text) and is_reply_to(text, directory, id, fields.root(), now)
  } else {
    result is none
  }

  fields = json.parse(datagram) catch _ { return none }
  id = try fields.at("id").as_text()
  if id.size > max_id_size { return none }

  json.encode(answer(directory, id, read_request(fields.root()), now)) catch error {
    json.encode(Refused { reply_to: id, error })
  }
}

spec fn is_reply_to(
  text: Str,
  directory: Directory,
  id: Str,
  fields: json.Node,
  now: Moment,
) -> Bool {
  json.spells(text, answer(directory, id, read_request(fields), now)) catch error {
    json.spells(text, Refused { reply_to: id, error })
  }
}

fn read_request(fields: json.Node) -> Request fails Refusal {
  spec sent_number = fields.at("number").as_text() else ""
  spec sent_label = fields.at("label").as_text() else ""
  spec sent_length = fields.at("length").as_int() else -1
  spec sent_name = fields.at("alphabet").as_text() else ""
  spec sent_alphabet = if sent_name == "gsm7" { Alphabet.gsm7 } else { Alphabet.ucs2 }

  // **Refusals.** The first fault in README.md's table is named, and a request with none is read
  // as it was sent.
  claim if numbers.normalize(sent_number) is none {
    fails :bad_number
  } else if sent_label == "" {
    fails :bad_label
  } else if sent_length < 0 {
    fails :bad_length
  } else if sent_name != "gsm7" and sent_name != "ucs2" {
    fails :bad_alphabet
  } else if messages.billable_parts(sent_length, sent_alphabet) is none {
    fails :too_long
  } else {
    succeeds
      and result.number == numbers.normalize(sent_number)
      and result.message.label == sent_label
      and result.parts == messages.billable_parts(sent_length, sent_alphabet)
      and result.message.parts_in(sent_alphabet) == result.parts
      and every other: Alphabet {
        other == sent_alphabet or result.message.parts_in(other) is none
      }
  }

  typed = fields.at("number").as_text() else fail :bad_number
  number = numbers.normalize(typed) else fail :bad_number
  label_text = fields.at("label").as_text() else fail :bad_label
  label = Label.of(label_text) else fail :bad_label
  length = fields.at("length").as_int() else fail :bad_length
  if length < 0 { fail :bad_length }
  alphabet_name = fields.at("alphabet").as_text() else fail :bad_alphabet
  alphabet = Alphabet.from_name(alphabet_name) else fail :bad_alphabet
  parts = messages.billable_parts(length, alphabet) else fail :too_long
  Request { number, message: Message.only_in(alphabet, label, parts), parts }
}

fn answer(directory: Directory, id: Str, request: Request, now: Moment) -> Answered fails Refusal {
  spec current = directory.carriers.carrier_at(request.number, now)

  // **Answers.** The routes are for the carrier that's named, and for the request's own message.
  claim if current is some(named) {
    offers = directory.routes.offers(named, request.message)
    succeeds
      and result.reply_to == id
      and result.number == "+254" + request.number
      and result.carrier == named
      and result.parts == request.parts
      and result.routes.size == offers.size
      and every i, offer in offers {
        result.routes[i]
          == BriefOffer { route: offer.route, price: offer.price, total: offer.total }
      }
  } else {
    fails :unknown_number
  }

  Request { number, message, parts } = request
  carrier = directory.carriers.carrier_at(number, now) else fail :unknown_number
  Answered {
    reply_to: id,
    number: numbers.international(number),
    carrier,
    parts,
    routes: directory.routes.offers(carrier, message).map(brief),
  }
}

fn brief(offer: Offer) -> BriefOffer {
  BriefOffer { route: offer.route, price: offer.price, total: offer.total }
}

// Two requests that differ just in how the number is spelled get the same reply, byte for byte.
pub proof fn spellings_get_one_reply(
  directory: Directory,
  first: [u8],
  second: [u8],
  number: Number,
  now: Moment,
) {
  claim if json.parse(first) returns a
      and json.parse(second) returns b
      and numbers.is_spelling(a.root().at("number").as_text() else "", number)
      and numbers.is_spelling(b.root().at("number").as_text() else "", number)
      and a.at("id").as_text() == b.at("id").as_text()
      and a.root().at("label").as_text() == b.root().at("label").as_text()
      and a.root().at("length").as_int() == b.root().at("length").as_int()
      and a.root().at("alphabet").as_text() == b.root().at("alphabet").as_text() {
    reply(directory, first, now) == reply(directory, second, now)
  }
}
