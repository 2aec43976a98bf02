// Today's server on the data that an earlier release saved, and on a copy of its own.
import server/scenarios {
  main_host, read_file_bytes, remove_file, send_sigterm, start, stored_rows, write_file,
}
import /src/main { upgrade, with_other_server }
import /src/spellings { Pieces }
import /src/state { PlotNumber, Sequence }
import /src/tally { Diameter, Factor }
import ./helpers/replies {
  bad_length, outcome_in, problem_in, species_totals, table_and_sheet, table_lines,
}
import ./helpers/requests {
  add_tablet, aliases_body, log_in, put_aliases, sale_body, tree, trees_of, upload_body,
}

with scenarios

// Two plots of the stand "old", each with a species that has nothing to be seen.
fn old_uploads() -> List<Text> {
  [
    upload_body(1, plot: 1, [tree("\u{200b}")], stand: "old"),
    upload_body(2, plot: 2, [tree("DF"), tree("\u{ad}", "20")], stand: "old"),
  ]
}

test "an unseen species that the first release saved can be resent, even once it's withdrawn" {
  with_other_server(:earlier, () => {
    office = log_in()
    tablet = add_tablet(office, "t1")
    for body in old_uploads() { expect tablet.post("/uploads", body).status() == 201 }

    upgrade()
    lines = table_lines(office, :stand("old"))
    expect lines.has(",All classes,2,2,17.316,8.149,20.000,0.000")
    expect lines.last() == "All species,All classes,2,3,30.048,4.584,30.000,10.000"
    for i, body in old_uploads() {
      again = tablet.post("/uploads", body)
      expect again.status() == 200 and again.body == "\{\"device\":\"t1\",\"sequence\":{i + 1}}"
    }

    expect table_lines(office, :stand("old")) == lines

    expect office.delete("/devices/t1/uploads/1").status() == 204
    expect tablet.post("/uploads", old_uploads()[0]).status() == 200
    plots = office.get("/stands/old/plots")
    expect plots.int_at("items.size") == 1 and plots.int_at("items.0.plot") == 2
  })
}

test "an unseen species is refused in anything but a resend, ahead of any 409" {
  with_other_server(:earlier, () => {
    office = log_in()
    (one, two) = (add_tablet(office, "t1"), add_tablet(office, "t2"))
    for body in old_uploads() { expect one.post("/uploads", body).status() == 201 }

    upgrade()
    saved = stored_rows("uploads")
    for (tablet, body, at) in [
      (one, upload_body(3, plot: 3, [tree("\u{200b}")], stand: "old"), 0),
      (one, upload_body(3, plot: 3, trees_of(["DF", "\u{0}", "\u{ad}"]), stand: "old"), 1),
      (one, upload_body(1, plot: 1, [tree("\u{200b}", "13")], stand: "old"), 0),
      (one, upload_body(1, plot: 1, [tree("\u{200c}")], stand: "old"), 0),
      (two, old_uploads()[0], 0),
    ] {
      expect problem_in(tablet.post("/uploads", body)) == ("trees[{at}].species", bad_length)
    }

    reused = one.post("/uploads", upload_body(2, plot: 2, stand: "old"))
    expect outcome_in(reused) == (409, "sequence_reused")
    expect stored_rows("uploads") == saved
  })
}

data OldUpload {
  plot: PlotNumber,
  factor: Factor,
  trees: List<(Pieces, Diameter)>,
  withdrawn: Bool,
} where trees.size <= 3

fn OldUpload.body(self, sequence: Sequence) -> Text {
  trees = @trees.map(((pieces, diameter)) => tree(spellings.text_of(pieces), "{diameter}"))
  upload_body(sequence, @plot, trees, stand: "Old-{sequence}", factor: "{@factor}")
}

type OldUploads = List<OldUpload> where it.size <= 12

test "whatever an earlier release acknowledged, its resend gets 200 and changes nothing" (
  drawn: OldUploads,
) {
  set_time_limit(5m)
  with_other_server(:earlier, () => {
    office = log_in()
    tablet = add_tablet(office, "t1")
    statuses = List.filled_by(drawn.size, i => tablet.post("/uploads", drawn[i].body(i)).status())

    upgrade()
    for i, old_upload in drawn {
      was_saved = statuses[i] == 201
      if was_saved and old_upload.withdrawn {
        expect office.delete("/devices/t1/uploads/{i}").status() == 204
      }

      saved = stored_rows("uploads")
      expect tablet.post("/uploads", old_upload.body(i)).status()
        == if was_saved { 200 } else { 400 }
      expect stored_rows("uploads") == saved
    }
  })
}

test "an alias that an earlier release saved still shows and counts, though it's now too long" {
  with_other_server(:earlier, () => {
    office = log_in()
    tablet = add_tablet(office, "t1")
    (long, shown) = ("ß".repeat(60), "S".repeat(120))
    expect tablet.post("/uploads", upload_body(1, plot: 1, [tree(long)])).status() == 201
    expect put_aliases(office, [(shown, "ASH")]).status() == 200
    _ = office.put("/sales/sold", sale_body([("north", "30")]))
    expect office.post("/sales/sold/close", "").status() == 200
    reported = table_and_sheet(office, :sale("sold"))
    expect table_lines(office, :sale("sold"))[0].starts_with("ASH,12,")

    upgrade()
    expect tablet.post("/uploads", upload_body(2, plot: 2, [tree(long)])).status() == 201
    expect problem_in(put_aliases(office, [(shown, "ASH")])) == ("aliases[0].code", bad_length)
    expect office.get("/species/aliases").body == aliases_body([(shown, "ASH")])
    expect species_totals(office) == [("ASH", 2)]

    expect put_aliases(office, []).status() == 200
    expect species_totals(office) == [(shown, 2)]
    expect table_and_sheet(office, :sale("sold")) == reported
  })
}

test "a copy of a stopped server's data has the same sheet, keys and resends" {
  with_other_server(:earlier, () => {
    office = log_in()
    tablet = add_tablet(office, "t1")
    for body in old_uploads() { expect tablet.post("/uploads", body).status() == 201 }
    upgrade()
    expect office.delete("/devices/t1/uploads/1").status() == 204
    sheet = office.get("/stands/old/table.csv").body

    send_sigterm()
    for path in main_host().edit_disk(disk => disk.files.keys()) {
      name = path.strip_prefix("data/") else continue
      write_file("backup/{name}", read_file_bytes(path) else panic("it was just listed"))
      remove_file(path)
    }

    start(["DATA=backup", "DATA_THERE=1"])
    expect office.get("/stands/old/table.csv").body == sheet
    expect tablet.post("/uploads", old_uploads()[1]).status() == 200
  })
}
