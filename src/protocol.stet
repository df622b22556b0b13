// A request is one datagram that holds a JSON object, and so is its reply.
import json { Json }
import ./directory { Directory }
import ./messages { Alphabet, Label, Message, Parts }
import ./numbers { Number }
import ./routes { Offer }

pub const max_datagram_size = 65_507  // The most that UDP carries over IPv4.
const max_id_size = 256

data Request { number: Number, message: Message }

type Refusal = bad_number | bad_label | bad_length | bad_alphabet | too_long | unknown_number

// A reply has no `id`, so it can't be taken for a request. Otherwise one forged datagram could set
// two servers answering each other forever.
data Answered is Json {
  reply_to: Text,
  number: Text,
  carrier: Text,
  parts: Parts,
  routes: List<Offer>,
}

data Refused is Json { reply_to: Text, error: Refusal }

// Returns none if the datagram isn't a request.
pub fn reply(directory: Directory, datagram: [u8], now: Moment) -> Text? {
  fields = json.parse(datagram) catch _ { return none }
  id = try fields.at("id").as_text()
  if id.size > max_id_size { return none }

  answer(directory, id, read_request(fields.root()), now) catch error {
    json.encode(Refused { reply_to: id, error })
  }
}

fn read_request(fields: json.Node) -> Request fails Refusal {
  typed = fields.at("number").as_text() else fail :bad_number
  number = numbers.normalize(typed) else fail :bad_number
  label_text = fields.at("label").as_text() else fail :bad_label
  label = Label.of(label_text) else fail :bad_label
  length = fields.at("length").as_int() else fail :bad_length
  if length < 0 { fail :bad_length }
  alphabet_name = fields.at("alphabet").as_text() else fail :bad_alphabet
  alphabet = Alphabet.from_name(alphabet_name) else fail :bad_alphabet
  parts = messages.billable_parts(length, alphabet) else fail :too_long
  Request { number, message: Message { label, alphabet, parts } }
}

fn answer(directory: Directory, id: Str, request: Request, now: Moment) -> Text fails Refusal {
  Request { number, message } = request
  carrier = directory.carriers.carrier_at(number, now) else fail :unknown_number
  json.encode(Answered {
    reply_to: id,
    number: numbers.international(number),
    carrier,
    parts: message.parts,
    routes: directory.routes.offers(carrier, message),
  })
}
