// Putting and showing the list of aliases, and the lists that are refused.
import server/scenarios { Reply, TestClient, power_loss, start }
import /src/main { with_server }
import /src/spellings { Pieces }
import ./helpers/replies { bad_length, problem_in, table_lines }
import ./helpers/requests { add_tablet, aliases_body, log_in, put_aliases, tree, upload_body }
import ./helpers/samples { cruise_n, fir_codes, fir_codes_shown, latin_codes }

with scenarios

const no_aliases = `{"aliases":[]}`

const repeated_code = "repeats an earlier entry's code"
const code_is_species = "is also an entry's species"
const too_long_as_shown = "must be 1 to 60 characters as it's shown, in capitals"

test "the list of aliases starts empty, is replaced whole, and outlasts a power loss" {
  with_server(() => {
    office = log_in()
    expect office.get("/species/aliases").body == no_aliases
    saved = put_aliases(office, fir_codes)
    expect saved.status() == 200 and saved.body == fir_codes_shown

    power_loss()
    start([])
    expect office.get("/species/aliases").body == fir_codes_shown

    replaced = put_aliases(office, [("tshe", "western  hemlock")])
    expect replaced.status() == 200
    expect replaced.body == `{"aliases":[{"code":"TSHE","species":"WESTERN HEMLOCK"}]}`
    expect office.get("/species/aliases").body == replaced.body

    cleared = put_aliases(office, [])
    expect cleared.status() == 200 and cleared.body == no_aliases
    expect office.get("/species/aliases").body == no_aliases
  })
}

test "a bad list of aliases is refused whole" {
  with_server(() => {
    office = log_in()
    _ = put_aliases(office, fir_codes)
    many = List.filled_by<(Text, Text)>(101, i => ("c{i}", "DF"))
    for body in [
      aliases_body([("PSME", "DF"), ("psme", "DF")]),
      aliases_body([("red oak", "RO"), ("A", "B"), ("red\u{a0} oak\u{200b}", "QURU")]),
      aliases_body([("df", "DF")]),
      aliases_body([("202", "PSME"), ("PSME", "DF")]),
      aliases_body([("PSME", "DF"), ("202", "PSME")]),
      aliases_body([("A", "B"), ("B", "A")]),
      aliases_body([(" ", "DF")]),
      aliases_body([("PSME", "\u{200b}")]),
      aliases_body([("PSME", "x".repeat(61))]),
      aliases_body([("x".repeat(61), "DF")]),
      aliases_body(many),
      `{"aliases":[{"code":"PSME"}]}`,
      `{"aliases":null}`,
      "\{}",
    ] {
      expect office.put("/species/aliases", body).status() == 400
      expect office.get("/species/aliases").body == fir_codes_shown
    }

    expect put_aliases(office, many[..100]).int_at("aliases.size") == 100
  })
}

test "a refused list of aliases names the first entry that's at fault, and says why" {
  with_server(() => {
    office = log_in()
    shown = put_aliases(office, [("ß".repeat(30), "DF")]).body
    cases: List<(List<(Text, Text)>, Text, Text)> = [
      ([("TSHE", "WH"), ("PSME", "DF"), ("tshe", "WH")], "aliases[2].code", repeated_code),
      ([("202", "PSME"), ("PSME", "DF")], "aliases[1].code", code_is_species),
      ([("PSME", "DF"), ("202", "PSME")], "aliases[0].code", code_is_species),
      ([("df", "DF")], "aliases[0].code", code_is_species),
      ([("A", "B"), ("A", "B"), ("C", "A")], "aliases[0].code", code_is_species),
      ([("A", "B"), ("A", "B"), (" ", "DF")], "aliases[2].code", bad_length),
      ([("A", "B"), ("A", "B"), ("C", "\u{200b}")], "aliases[2].species", bad_length),
      ([("A", "A"), ("B", "ß".repeat(31))], "aliases[1].species", too_long_as_shown),
      (List.filled_by(100, i => ("c{i % 99}", "DF")), "aliases[99].code", repeated_code),
    ]
    for (aliases, field, reason) in cases {
      expect problem_in(put_aliases(office, aliases)) == (field, reason)
      expect office.get("/species/aliases").body == shown
    }
  })
}

// Only some names can be both a code and a species, so that a clash is often far down the list.
type CodeNumber = Int where 0 <= it <= 11
type SpeciesNumber = Int where 10 <= it <= 15
type NumberedAliases = List<(CodeNumber, SpeciesNumber)> where it.size <= 10

test "each refusal names the first clash, until the office has removed them all" (
  drawn: NumberedAliases,
) {
  set_time_limit(5m)
  with_server(() => {
    office = log_in()
    var entries = copy drawn, at = 0
    while at < entries.size {
      code = entries[at].0
      is_repeat = entries[..at].any(earlier => earlier.0 == code)
      if not is_repeat and entries.all(other => other.1 != code) {
        at += 1
        continue
      }

      expect problem_in(put_numbered(office, entries))
        == ("aliases[{at}].code", if is_repeat { repeated_code } else { code_is_species })
      _ = entries.remove(at)
    }

    expect office.get("/species/aliases").body == no_aliases
    expect put_numbered(office, entries).int_at("aliases.size") == entries.size
  })
}

// Each entry writes its names in another way than those beside it.
fn put_numbered(office: TestClient, entries: NumberedAliases) -> Reply {
  ways = ["SS", " ß", "s\u{200b}s"]
  put_aliases(office, List.filled_by(entries.size, at => {
    ("{ways[at % 3]}{entries[at].0}", "{ways[(at + 1) % 3]}{entries[at].1}")
  }))
}

test "the longest list of aliases fits, even if it's escaped" {
  with_server(() => {
    office = log_in()
    longest =
      List.filled_by<(Text, Text)>(100, i => ("🌲".repeat(58) + i.zero_pad(2), "🌲".repeat(60)))
    escaped = aliases_body(longest).replace("🌲", `\ud83c\udf32`)
    expect office.put("/species/aliases", escaped).status() == 200
    expect office.get("/species/aliases").body == aliases_body(longest)
  })
}

test "a body of 256 KiB is accepted, and one of a byte more leaves the list as it was" {
  with_server(() => {
    office = log_in()
    cruise_n(add_tablet(office, "t1"))
    largest = aliases_body([("red oak", "QURU")]).pad_end(262_144)
    expect office.put("/species/aliases", largest).status() == 200
    expect office.put("/species/aliases", no_aliases.pad_end(262_145)).status() == 413

    expect office.get("/species/aliases").body == aliases_body([("RED OAK", "QURU")])
    expect table_lines(office, :stand("n")).has("QURU,12,2,2,25.465,25.465,20.000,20.000")
  })
}

test "an alias has at most 60 characters, both as it's sent and as it's shown" {
  with_server(() => {
    office = log_in()
    shown = aliases_body([("S".repeat(60), "DF")])
    expect put_aliases(office, [("ß".repeat(30), "DF")]).body == shown
    again = office.put("/species/aliases", shown)
    expect again.status() == 200 and again.body == shown

    expect problem_in(put_aliases(office, [("ß".repeat(31), "DF")]))
      == ("aliases[0].code", too_long_as_shown)
    expect problem_in(put_aliases(office, [("X", "ﬃ".repeat(21))]))
      == ("aliases[0].species", too_long_as_shown)
    expect problem_in(put_aliases(office, [("A", "DF"), ("X" + " ".repeat(60), "DF")]))
      == ("aliases[1].code", bad_length)

    power_loss()
    start([])
    expect office.get("/species/aliases").body == shown
  })
}

type DrawnNames = List<Pieces> where it.size <= 8

// Returns the name that a table gives this species, or none if an upload can't have it.
fn name_in_table(office: TestClient, tablet: TestClient, plot: Int, species: Text) -> Text? {
  body = upload_body(plot, plot, [tree(species)], stand: "s{plot}")
  if tablet.post("/uploads", body).status() == 400 { return none }
  office.get("/stands/s{plot}/table").text_at("rows.0.species")
}

test "an alias is accepted just if a table shows it in 60 characters, and can then be sent back" (
  names: DrawnNames,
) {
  set_time_limit(5m)
  with_server(() => {
    office = log_in()
    tablet = add_tablet(office, "t1")
    for i, pieces in names {
      typed = spellings.text_of(pieces)
      _ = put_aliases(office, [])
      in_table = name_in_table(office, tablet, i, typed)
      for (field, entry) in [("code", (typed, Text("FIR"))), ("species", (Text("FIR"), typed))] {
        before = office.get("/species/aliases").body
        reply = put_aliases(office, [entry])
        if in_table is some(name) and name.char_count() <= 60 {
          expect reply.status() == 200 and reply.text_at("aliases.0.{field}") == name
          expect office.get("/species/aliases").body == reply.body
          expect office.put("/species/aliases", reply.body).body == reply.body
        } else {
          expect problem_in(reply).0 == "aliases[0].{field}"
          expect office.get("/species/aliases").body == before
        }
      }
    }
  })
}

test "whatever fails, the list of aliases is the old one or the new, and new if it's acknowledged" {
  with_server(() => {
    office = log_in()
    old_list = put_aliases(office, latin_codes).body
    reply = simulate(() => put_aliases(office, fir_codes))

    power_loss()
    start([])
    shown = office.get("/species/aliases").body
    expect shown == fir_codes_shown or (shown == old_list and reply.end is not :status(200))
  })
}
