// All that lookups read, and the rules for adding each row of the data to it.
import csv
import settings
import time
import ./carriers { Carrier, Carriers, Transfer }
import ./csv_rows { each_row }
import ./data_files { Files }
import ./messages { Alphabet, Label }
import ./numbers { Prefix }
import ./routes { Price, Route, RouteName, Routes }

pub type Directory {
  pub readonly carriers: Carriers,
  pub readonly routes: Routes,
  carrier_names: Map<Text, Text> = Map(),  // as prefixes.csv spells them, by their lower case
}
  claim every lower, name in @carrier_names { name.lower_ascii() == lower }

  // A slip of the shift key never makes two carriers out of one.
  claim every _, name in @carrier_names {
    every _, other in @carrier_names { name == other or name.lower_ascii() != other.lower_ascii() }
  }

spec fn Directory.has_carrier(self, carrier: Str) -> Bool {
  any _, name in @carrier_names { name == carrier }
}

data PrefixRow is csv.Csv { prefix: Text, carrier: Carrier }
data TransferRow is csv.Csv { number: Text, carrier: Carrier, effective: Text }
data RouteRow is csv.Csv { route: RouteName, carrier: Carrier, price: Price, alphabets: Text }
data LabelRow is csv.Csv { route: RouteName, carrier: Carrier, label: Label }

table RowProblem       | message: Str {
  bad_prefix           | "the prefix must be the start of a mobile number, such as 071"
  repeated_prefix      | "the prefix is already listed"
  second_spelling      | "the carrier differs from an earlier one only in the case of its letters"
  unknown_carrier      | "the carrier isn't in prefixes.csv"
  bad_number           | "the number isn't a Kenyan mobile number"
  bad_time             | "the effective time must be like 2026-03-01T00:00:00+03:00"
  conflicting_transfer | "the number goes to another carrier at the same time"
  bad_alphabets        | "the alphabets must be gsm7, ucs2, or both with a space between"
  repeated_route       | "the route is already listed for this carrier"
  too_many_routes      | "the carrier has more routes than a reply can hold"
  unknown_route        | "routes.csv has no such route to this carrier"
}

RowProblem is Shown {
  fn text(self) -> Text { @message }
}

// One bad row refuses all of the data, since skipping it could misroute messages.
pub fn parse(files: Files) -> Directory fails settings.Invalid {
  // Bad data always gets a reason that the operator can act on.
  claim never panics

  var directory = Directory { carriers: Carriers(), routes: Routes() }
  each_row<PrefixRow>(files, :prefixes, row => directory.add_prefix(row))
  each_row<TransferRow>(files, :transfers, row => directory.add_transfer(row))
  each_row<RouteRow>(files, :routes, row => directory.add_route(row))
  each_row<LabelRow>(files, :labels, row => directory.add_label(row))
  directory
}

fn Directory.add_prefix(edit self, row: PrefixRow) fails RowProblem {
  spec digits = row.prefix.strip_prefix("0") else row.prefix
  spec is_second_spelling = any _, name in old @carrier_names {
    name != row.carrier and name.lower_ascii() == row.carrier.lower_ascii()
  }

  claim succeeds
    == (numbers.is_prefix(digits)
      and (old self).carriers.allocation(digits) is none
      and not is_second_spelling)
  claim if succeeds { @carriers.allocation(digits) == row.carrier }

  // It allocates no other prefix, and makes just its own carrier known.
  claim identical(@routes, old @routes)
  claim every other: Text {
    (other == digits or @carriers.allocation(other) == (old self).carriers.allocation(other))
      and @carriers.history(other) == (old self).carriers.history(other)
  }

  claim every name: Text {
    @has_carrier(name) == ((old self).has_carrier(name) or succeeds and name == row.carrier)
  }

  // A spreadsheet may have dropped the leading zero.
  prefix = Prefix.of(row.prefix.trim_prefix("0")) else fail :bad_prefix
  lower = row.carrier.lower_ascii()
  if @carrier_names.get(lower) is some(first) and first != row.carrier { fail :second_spelling }
  if not @carriers.add_prefix(prefix, row.carrier) { fail :repeated_prefix }
  @carrier_names[lower] = row.carrier
}

// Each of these is either new, or a slip in prefixes.csv.
pub fn Directory.carriers_without_routes(self) -> List<Text> {
  claim every name: Text {
    result.has(name) == (@has_carrier(name) and @routes.listed(name).is_empty())
  }

  @carrier_names.values().filter(name => not @routes.reaches(name))
}

// A misspelled carrier would otherwise be a new one, which no message could reach.
fn Directory.check_carrier(self, carrier: Str) fails RowProblem {
  if @carrier_names.get(carrier.lower_ascii()) != carrier { fail :unknown_carrier }
}

fn Directory.add_transfer(edit self, take row: TransferRow) fails RowProblem {
  claim if numbers.normalize(row.number) is some(moved)
      and time.parse(row.effective) is some(instant) {
    before = (old self).carriers.history(moved)
    written = Transfer { carrier: row.carrier, effective: instant }
    conflicts = before.any(other => other.effective == instant and other.carrier != row.carrier)
    after = if fails or before.has(written) { before } else { before + [written] }
    succeeds == (@has_carrier(row.carrier) and not conflicts) and @carriers.history(moved) == after
  } else {
    fails
  }

  // It changes nothing but its own number's transfers.
  claim identical(self, Directory { ..old self, carriers: @carriers })
  claim every other: Text {
    @carriers.allocation(other) == (old self).carriers.allocation(other)
      and (numbers.normalize(row.number) == other
        or @carriers.history(other) == (old self).carriers.history(other))
  }

  @check_carrier(row.carrier)
  number = numbers.normalize(row.number) else fail :bad_number
  effective = time.parse(row.effective) else fail :bad_time
  transfer = Transfer { carrier: row.carrier, effective }
  if not @carriers.add_transfer(number, transfer) { fail :conflicting_transfer }
}

fn Directory.add_route(edit self, row: RouteRow) fails RowProblem {
  spec before = (old self).routes.listed(row.carrier)

  claim succeeds
    == (@has_carrier(row.carrier)
      and parse_alphabets(row.alphabets) returns _
      and before.size < 128
      and not before.any(route => route.name == row.route))

  // It changes no other route, of this carrier or of another.
  claim identical(self, Directory { ..old self, routes: @routes })
  claim identical(@routes.listed(row.carrier).first_items(before.size), before)
  claim every other: Text {
    other == row.carrier or identical(@routes.listed(other), (old self).routes.listed(other))
  }

  // A route starts with no labels, and with just the alphabets that its row names.
  claim if succeeds {
    @routes.listed(row.carrier).size == before.size + 1
      and @routes.listed(row.carrier).last() is some(added)
      and added.name == row.route
      and added.price == row.price
      and added.labels.is_empty()
      and added.alphabets == parse_alphabets(row.alphabets)
  }

  @check_carrier(row.carrier)
  alphabets = parse_alphabets(row.alphabets)
  match @routes.add(row.carrier, Route { name: row.route, price: row.price, alphabets }) {
    :added => {}
    :repeated => fail :repeated_route
    :too_many => fail :too_many_routes
  }
}

fn parse_alphabets(cell: Str) -> List<Alphabet> fails RowProblem {
  claim succeeds
    == (not cell.word_list().is_empty()
      and every word in cell.word_list() { word == "gsm7" or word == "ucs2" })
  claim if succeeds {
    result.size == cell.word_list().size
      and every i, alphabet in result { alphabet.name == cell.word_list()[i] }
  }

  alphabets =
    cell.words().list().map(name => Alphabet.from_name(name) else fail RowProblem.bad_alphabets)
  if alphabets.is_empty() { fail :bad_alphabets }
  alphabets
}

fn Directory.add_label(edit self, row: LabelRow) fails RowProblem {
  claim succeeds == (old self).routes.listed(row.carrier).any(route => route.name == row.route)

  // The only label that any route gains is the one that the row names.
  claim every carrier: Text {
    @routes.listed(carrier).size == (old self).routes.listed(carrier).size
      and every i, route in @routes.listed(carrier) {
        every label: Text {
          route.labels.has(label)
            == ((old self).routes.listed(carrier)[i].labels.has(label)
              or carrier == row.carrier and route.name == row.route and label == row.label)
        }
      }
  }

  // It changes nothing but labels.
  claim identical(self, Directory { ..old self, routes: @routes })
  claim every carrier: Text {
    every i, route in @routes.listed(carrier) {
      identical(route, Route { ..(old self).routes.listed(carrier)[i], labels: route.labels })
    }
  }

  if not @routes.register(row.carrier, row.route, row.label) { fail :unknown_route }
}
