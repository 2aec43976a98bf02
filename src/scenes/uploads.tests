// Uploads, resends and withdrawals, while nothing fails.
import server/scenarios { day, move_clock, power_loss, start, stored_rows }
import /src/main { with_server }
import ./helpers/replies { bad_length, outcome_in, problem_in, table_lines }
import ./helpers/requests { add_tablet, log_in, tree, upload_body }
import ./helpers/samples { cruise_n }

with scenarios

test "a resent upload changes nothing, even after a power loss and a year" {
  with_server(() => {
    tablet = add_tablet(log_in(), "t1")
    first = tablet.post("/uploads", upload_body(1, plot: 1))
    expect first.status() == 201 and first.body == `{"device":"t1","sequence":1}`
    saved = stored_rows("uploads")
    expect saved.size == 1

    power_loss()
    start([])
    move_clock(day * 365)
    again = tablet.post("/uploads", upload_body(1, plot: 1))
    expect again.status() == 200 and again.body == first.body

    different = tablet.post("/uploads", upload_body(1, plot: 2))
    expect outcome_in(different) == (409, "sequence_reused")
    expect stored_rows("uploads") == saved
  })
}

test "a resend has the same trees in the same order, however it writes them" {
  with_server(() => {
    tablet = add_tablet(log_in(), "t1")
    cruise_n(tablet)
    swapped = upload_body(1, plot: 1, [tree("WH", "20"), tree("DF")], stand: "n")
    expect outcome_in(tablet.post("/uploads", swapped)) == (409, "sequence_reused")

    rewritten = upload_body(1, plot: 1, [tree(" df", "12.00"), tree("wh", "20.0")], stand: "N")
    expect tablet.post("/uploads", rewritten).status() == 200
  })
}

test "each device has its own sequence numbers, which may arrive in any order" {
  with_server(() => {
    office = log_in()
    (one, two) = (add_tablet(office, "t1"), add_tablet(office, "t2"))
    expect one.post("/uploads", upload_body(9, plot: 1)).status() == 201
    expect one.post("/uploads", upload_body(3, plot: 2)).status() == 201
    expect two.post("/uploads", upload_body(9, plot: 3)).status() == 201
  })
}

test "a tablet can ask how far its own sequence numbers have got" {
  with_server(() => {
    office = log_in()
    (one, two) = (add_tablet(office, "t1"), add_tablet(office, "t10"))
    for sequence in [10, 9] {
      _ = two.post("/uploads", upload_body(sequence, plot: sequence))
    }

    expect one.get("/uploads/progress").body == `{"device":"t1","highest_sequence":null}`
    expect two.get("/uploads/progress").body == `{"device":"t10","highest_sequence":10}`
  })
}

test "a plot takes one tally, whatever case its stand is in" {
  with_server(() => {
    office = log_in()
    (one, two) = (add_tablet(office, "t1"), add_tablet(office, "t2"))
    expect one.post("/uploads", upload_body(1, plot: 1)).status() == 201
    for tablet in [one, two] {
      refused = tablet.post("/uploads", upload_body(2, plot: 1, stand: "NORTH"))
      expect outcome_in(refused) == (409, "plot_taken")
    }

    expect two.post("/uploads", upload_body(2, plot: 1, stand: "south")).status() == 201
  })
}

test "an upload that's out of range is refused whole" {
  with_server(() => {
    tablet = add_tablet(log_in(), "t1")
    bad_bodies = [
      upload_body(1, plot: 1, [tree("DF", "0")]),
      upload_body(1, plot: 1, [tree("DF", "-12")]),
      upload_body(1, plot: 1, [tree("DF", "500.01")]),
      upload_body(1, plot: 1, [tree("DF", "12.999")]),
      upload_body(1, plot: 1, factor: "0"),
      upload_body(1, plot: 1, factor: "1000.01"),
      upload_body(1, plot: 1, [tree(" ")]),
      upload_body(1, plot: 1, [tree("\u{200b}")]),
      upload_body(1, plot: 1, [tree("x".repeat(61))]),
      upload_body(-1, plot: 1),
      upload_body(1, plot: -1),
      upload_body(1, plot: 1, stand: ""),
      upload_body(1, plot: 1, stand: "a/b"),
      upload_body(1, plot: 1, List.filled(501, tree("DF"))),
    ]
    for body in bad_bodies { expect tablet.post("/uploads", body).status() == 400 }
    expect tablet.post("/uploads", upload_body(1, plot: 1)).status() == 201
  })
}

test "an overlong species and each kind of blank are refused in the same words" {
  with_server(() => {
    tablet = add_tablet(log_in(), "t1")
    for species in ["x".repeat(61), "", " ", "\u{200b}"] {
      refused = tablet.post("/uploads", upload_body(1, plot: 1, [tree(species)]))
      expect problem_in(refused) == ("trees[0].species", bad_length)
    }
  })
}

test "a withdrawn tally makes way for its correction, and a resend doesn't bring it back" {
  with_server(() => {
    office = log_in()
    tablet = add_tablet(office, "t1")
    wrong = upload_body(1, plot: 1)
    corrected = upload_body(2, plot: 1, [tree("WH")])
    expect tablet.post("/uploads", wrong).status() == 201
    expect outcome_in(tablet.post("/uploads", corrected)) == (409, "plot_taken")

    expect office.delete("/devices/t1/uploads/2").status() == 404
    expect office.delete("/devices/t1/uploads/1").status() == 204
    expect tablet.post("/uploads", wrong).status() == 200
    expect office.get("/stands/north/table").status() == 404

    expect tablet.post("/uploads", corrected).status() == 201
    expect office.delete("/devices/t1/uploads/1").status() == 204
    shown = office.get("/stands/north/table")
    expect shown.int_at("plots") == 1 and shown.text_at("rows.0.species") == "WH"
  })
}

test "of two refused corrections, the first to be resent after a withdrawal is saved" {
  with_server(() => {
    office = log_in()
    tablet = add_tablet(office, "t1")
    cruise_n(tablet)
    older = upload_body(3, plot: 1, [tree("DF", "14")], stand: "n")
    newer = upload_body(4, plot: 1, [tree("DF", "16")], stand: "n")
    for body in [older, newer] {
      expect outcome_in(tablet.post("/uploads", body)) == (409, "plot_taken")
    }

    expect office.delete("/devices/t1/uploads/1").status() == 204
    expect tablet.post("/uploads", older).status() == 201
    expect outcome_in(tablet.post("/uploads", newer)) == (409, "plot_taken")
    expect tablet.get("/uploads/progress").int_at("highest_sequence") == 3
    expect table_lines(office, :stand("n")).last()
      == "All species,All classes,2,3,34.819,16.110,30.000,10.000"
  })
}
