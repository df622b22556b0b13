// A request is one datagram that holds a JSON object, and so is its reply.
import json { Json }
import ./numbers

pub const max_datagram_size = 65_507  // The most that UDP carries over IPv4.
const max_id_size = 256

type Refusal = bad_number

// A reply has no `id`, so it can't be taken for a request. Otherwise one forged datagram could set
// two servers answering each other forever.
data Answered is Json { reply_to: Text, number: Text }
data Refused is Json { reply_to: Text, error: Refusal }

// Returns none if the datagram isn't a request.
pub fn reply(datagram: [u8]) -> Text? {
  request = json.parse(datagram) catch _ { return none }
  id = try request.at("id").as_text()
  if id.size > max_id_size { return none }

  number = read_number(request.root()) catch error {
    return json.encode(Refused { reply_to: id, error })
  }

  json.encode(Answered { reply_to: id, number: numbers.international(number) })
}

fn read_number(request: json.Node) -> numbers.Number fails Refusal {
  typed = request.at("number").as_text() else fail :bad_number
  numbers.normalize(typed) else fail :bad_number
}
